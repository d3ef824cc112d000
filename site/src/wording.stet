// Words that more than one screen uses.
import ../../share/progress { Progress }
import ../../src/packing { Thing }

// Gives text such as "Clay × 6, Wire × 2", or "nothing".
pub fn things_text(things: [Thing]) -> Text {
  if things.is_empty() { return "nothing" }
  things.map(thing => "{thing.name} × {thing.count}").join(", ")
}

// What removing a need, or a whole day, does to the cupboard.
pub table removal_text(has_started: Bool) -> Str {
  true  => "Filming has started, so nothing goes back in the cupboard."
  false => "Anything set aside for it is freed, and what's been ticked off goes into the cupboard. What was already at school stays outside the cupboard."
}

// For a promise of someone who is in no family.
pub fn not_counted_text(own: Progress) -> Text {
  what = if own.arrived == 0 {
    "Your promise"
  } else {
    "You brought {own.arrived}. The rest of your promise"
  }

  "{what} of {own.promised} isn't counted while you're in no family."
}
