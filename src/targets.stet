// Reads the profiles that the dishes are aiming for.
import ./panel { Panel }
import ./scale { Points, Scale }
import ./sheet { Problem }
import ./spelling { key_of }

// A level for each of the panel's qualities, or none where the chef doesn't mind.
pub type Target = List<Points?>

pub const name_columns: [Str] = ["dish"]

// The name of the row for the dishes that have no row of their own.
const other_dishes = "*"

// Whether the target has a place for each quality, and no level that's off the scale.
pub spec fn fits(target: Target, panel: Panel, scale: Scale) -> Bool {
  target.size == panel.qualities.size and every level in target { scale.admits(level) }
}

// Returns each dish's target, which is the same for all of a recipe's trials. A name that the
// scores don't have is refused, as it's probably a typo that would leave a dish with the wrong
// target.
pub fn read(text: Str, panel: Panel, scale: Scale) -> List<Target> {
  claim if succeeds {
    result.size == panel.dishes.size and every target in result { fits(target, panel, scale) }
  }

  claim if succeeds {
    every a, first in panel.dishes {
      every b, second in panel.dishes {
        if first.trial.recipe == second.trial.recipe { result[a] == result[b] }
      }
    }
  }

  targets = sheet.read(text, name_columns, scale)
  quality_keys = panel.qualities.map(name => key_of(name))
  positions = targets.qualities.map(name => {
    quality_keys.find(key_of(name)) else fail Problem {
      line: targets.header_line,
      message: "the scores have no quality called \"{name}\"",
    }
  })

  dish_keys = panel.dishes.map(dish => key_of(dish.trial.recipe))
  known_dishes = Set.of(dish_keys)
  no_target = List<Points?>.filled(panel.qualities.size, none)
  var by_dish = Map<Text, Target>()
  for row in targets.rows {
    invariant every _, known in by_dish { fits(known, panel, scale) }

    name = row.names[0]
    key = key_of(name)
    if key != other_dishes and not known_dishes.has(key) {
      fail Problem { line: row.line, message: "the scores have no dish called \"{name}\"" }
    }

    if by_dish.has(key) {
      fail Problem { line: row.line, message: "\"{name}\" already has a target" }
    }

    var target = no_target
    for column, level in row.scores {
      invariant fits(target, panel, scale)

      target[positions[column]] = level
    }

    by_dish[key] = target
  }

  dish_keys.map(key => by_dish.get(key) else by_dish.get(other_dishes) else no_target)
}
