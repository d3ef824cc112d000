// How far one parent's promise of one need has got.
import ./supply { Count }

// More may arrive than was promised. `is_missed` says that the rest isn't coming.
pub data Progress { promised: Count = 0, arrived: Count = 0, is_missed: Bool = false }

// What the board may still count on.
pub fn Progress.to_come(self, is_day_over: Bool) -> Count {
  // Nothing is counted both as here and as still to come.
  claim result == 0 or @arrived + result == @promised
  claim (result == 0) == (is_day_over or @is_missed or @arrived >= @promised)

  if is_day_over or @is_missed { 0 } else { @left() }
}

// What the parent failed to bring.
pub fn Progress.not_brought(self, is_day_over: Bool) -> Count {
  // Nobody is blamed for what they brought, or for what they still have time to bring.
  claim if result > 0 {
    (is_day_over or @is_missed) and @arrived + result == @promised
  }

  // Everything that was promised is here, still to come, or not brought.
  claim min(@arrived, @promised) + @to_come(is_day_over) + result == @promised

  @left() - @to_come(is_day_over)
}

fn Progress.left(self) -> Count { max(0, @promised - @arrived) }
