// What the plant makes: orders, their recipes, and the stages that each batch goes through.
import json { Json }

// A name is sent to the machines as one word of a line.
pub type Name = Text where is_name(it), "must be letters, digits, '-', '_' or '.'"
pub type Liters = Int where it >= 1
pub type Seconds = Int where it >= 1
pub type Celsius = Decimal(2)

fn is_name(text: Str) -> Bool {
  text.size > 0 and text.bytes.all(c => c.is_letter() or c.is_digit() or c is '-' | '_' | '.')
}

pub type Stage = pasteurizing | aging | freezing

pub Stage is Json

pub fn Stage.next(self) -> Stage? {
  match self {
    :pasteurizing => :aging
    :aging => :freezing
    :freezing => none
  }
}

// The mix has to stay at `celsius` or above for `hold_seconds`. Readings that are more than
// `max_gap_seconds` apart say nothing about the time between them.
pub data Heating { celsius: Celsius, hold_seconds: Seconds, max_gap_seconds: Seconds }

// `allergens` has no default, so that a recipe can't be taken as free of them by mistake.
pub data Recipe {
  allergens: List<Name>,
  heating: Heating,
  aging_seconds: Seconds,
  freezing_seconds: Seconds,
}

// The least time that the recipe needs in a stage.
pub fn Recipe.time_in(self, stage: Stage) -> Duration {
  Duration.from_seconds(match stage {
    :pasteurizing => @heating.hold_seconds
    :aging => @aging_seconds
    :freezing => @freezing_seconds
  })
}

// Each order is made as one batch. It has its own copy of the recipe, so a batch that's on the line
// isn't changed by an edit to the plan, apart from an allergen that's added.
pub data Order { id: Name, liters: Liters, recipe_name: Name, recipe: Recipe }
