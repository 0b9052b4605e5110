// Has no main, so it isn't a script itself. Those that measure memory import it.

import runtime

// Panics unless the whole process takes less memory than this.
pub fn check_below(most_bytes: Int) {
  bytes = runtime.read(:resident) else panic("the process's size isn't known")
  if bytes >= most_bytes { panic("garbage piled up, and made the process too large") }
}
