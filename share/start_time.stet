// When filming starts, as the school's clock shows it.
import time

// The screens and the emails show no seconds, so a start has none.
pub type StartTime = time.TimeOfDay where it.second == 0 and it.ms == 0, "Choose a whole minute."

pub const usual_start: StartTime = time.TimeOfDay { hour: 15, minute: 0, second: 0, ms: 0 }
