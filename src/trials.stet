// Tells the trials of a dish apart. Each is a dish of its own to the rest of the program, so the
// name in the dish column is called its recipe here.
import ./sheet { Problem }
import ./spelling { key_of }

// `label` may be blank, and always is without --trials.
pub data Trial { recipe: Text, label: Text = "" }

pub fn Trial.name(self) -> Text {
  if @label.is_empty() { @recipe } else { "{@recipe} ({@label})" }
}

fn Trial.description(self) -> Text {
  if @label.is_empty() { "dish \"{@recipe}\"" } else { "trial \"{@label}\" of \"{@recipe}\"" }
}

// The trial that a row names, with its recipe spelled as it was first typed.
pub data Mention { trial: Trial, line: Int }

// The different trials, as they were first typed, and each row's position among them.
pub data Lineup { trials: List<Trial>, positions: List<Size> }

pub spec fn is_same_trial(a: Trial, b: Trial) -> Bool {
  a.recipe == b.recipe and key_of(a.label) == key_of(b.label)
}

// Refuses two trials that would have the same name, such as v2 of "Soup" and a plain "Soup (v2)".
pub fn Lineup.of(mentions: [Mention]) -> Lineup {
  // Each row is given its own trial, and no other.
  claim if succeeds {
    result.positions.size == mentions.size and every row, mention in mentions {
      result.positions[row] < result.trials.size and every at, trial in result.trials {
        is_same_trial(mention.trial, trial) == (at == result.positions[row])
      }
    }
  }

  // No trial is made up.
  claim if succeeds {
    every trial in result.trials {
      any mention in mentions { mention.trial == trial }
    }
  }

  // It fails just when it has to, to keep the names apart.
  claim if succeeds {
    every a, first in result.trials {
      every b, second in result.trials { a == b or key_of(first.name()) != key_of(second.name()) }
    }
  } else {
    any first in mentions {
      any second in mentions {
        not is_same_trial(first.trial, second.trial)
          and key_of(first.trial.name()) == key_of(second.trial.name())
      }
    }
  }

  var lineup = Lineup { trials: [], positions: [] }
  var by_key = Map<(Text, Text), Size>(), by_name = Map<Text, Size>()
  for done, mention in mentions {
    invariant lineup.positions.size == done
    invariant every at, listed in lineup.trials {
      by_key.get((listed.recipe, key_of(listed.label))) == at
        and by_name.get(key_of(listed.name())) == at
        and any earlier in mentions { earlier.trial == listed }
    }

    invariant every key, at in by_key {
      at < lineup.trials.size and key == (lineup.trials[at].recipe, key_of(lineup.trials[at].label))
    }

    invariant every key, at in by_name {
      at < lineup.trials.size and key == key_of(lineup.trials[at].name())
    }

    invariant every row, at in lineup.positions {
      by_key.get((mentions[row].trial.recipe, key_of(mentions[row].trial.label))) == at
    }

    trial = mention.trial
    position = by_key.get_or_insert((trial.recipe, key_of(trial.label)), lineup.trials.size)
    if position == lineup.trials.size {
      namesake = by_name.get_or_insert(key_of(trial.name()), position)
      if namesake != position {
        both = "{lineup.trials[namesake].description()} and {trial.description()}"
        fail Problem {
          line: mention.line,
          message: "{both} would both be called \"{trial.name()}\"",
        }
      }

      lineup.trials.push(trial)
    }

    lineup.positions.push(position)
  }

  lineup
}

pub fn Trial.has_label(self, label: Str) -> Bool { key_of(@label) == key_of(label) }

// A trial and its control, known by their positions among the dishes.
pub data Pair { control: Size, trial: Size }

// Pairs every other trial with its control, recipe by recipe, in the order of the file.
pub fn pairs(trials: [Trial], control_label: Text?) -> List<Pair> {
  claim every pair in result {
    pair.control != pair.trial and trials[pair.control].recipe == trials[pair.trial].recipe
  }

  var by_recipe = Map<Text, List<Size>>()
  for at, trial in trials {
    invariant every recipe, own in by_recipe {
      every listed in own { listed < at and trials[listed].recipe == recipe }
    }

    by_recipe.get_or_insert(trial.recipe, []).push(at)
  }

  by_recipe.values().flat_map(own => {
    control = own.first_where(at => control_label is some(label) and trials[at].has_label(label))
      else own[0]
    own.filter(trial => trial != control).map(trial => Pair { control, trial })
  })
}
