// Tells the trials of a dish apart. Each is a dish of its own to the rest of the program, so the
// name in the dish column is called its recipe here.
import unicode
import ./sheet { Problem, key_of }

// `label` may be blank, and always is without --trials.
pub data Trial { recipe: Text, label: Text }

pub fn Trial.name(self) -> Text {
  if @label.is_empty() { @recipe } else { "{@recipe} ({@label})" }
}

fn Trial.description(self) -> Text {
  if @label.is_empty() { "dish \"{@recipe}\"" } else { "trial \"{@label}\" of \"{@recipe}\"" }
}

// The trial that a row names, with its recipe spelled as it was first typed.
pub data Mention { trial: Trial, line: Int }

// The different trials, as they were first typed, and each row's position among them.
pub data Lineup { trials: List<Trial>, positions: List<Size> }

// Refuses two trials that would have the same name, such as v2 of "Soup" and a plain "Soup (v2)".
pub fn Lineup.of(mentions: [Mention]) -> Lineup {
  var lineup = Lineup { trials: [], positions: [] }
  var by_key = Map<(Text, Text), Size>(), by_name = Map<Text, Size>()
  for mention in mentions {
    trial = mention.trial
    position =
      by_key.get_or_insert((trial.recipe, unicode.name_key(trial.label)), lineup.trials.size)
    if position == lineup.trials.size {
      namesake = by_name.get_or_insert(unicode.name_key(trial.name()), position)
      if namesake != position {
        both = "{lineup.trials[namesake].description()} and {trial.description()}"
        fail Problem {
          line: mention.line,
          message: "{both} would both be called \"{trial.name()}\"",
        }
      }

      lineup.trials.push(trial)
    }

    lineup.positions.push(position)
  }

  lineup
}

pub fn Trial.has_label(self, label: Str) -> Bool { key_of(@label) == key_of(label) }

// A trial and its control, known by their positions among the dishes.
pub data Pair { control: Size, trial: Size }

// Pairs every other trial with its control, recipe by recipe, in the order of the file.
pub fn pairs(trials: [Trial], control_label: Text?) -> List<Pair> {
  var by_recipe = Map<Text, List<Size>>()
  for at, trial in trials { by_recipe.get_or_insert(trial.recipe, []).push(at) }

  var found = List<Pair>()
  for _, own in by_recipe {
    control = own.first_where(at => control_label is some(label) and trials[at].has_label(label))
      else own[0]
    for trial in own {
      if trial != control { found.push(Pair { control, trial }) }
    }
  }

  found
}
