// A stop works on a copy of the whole queue, and is cut off if the memory for that isn't there. So
// what a caller stores mustn't take it.
import runtime

// Stopping everything takes about 6 KB for each command, if they have the longest names.
const stop_bytes_per_command = 8192

// The memory that requests could still use when this was measured, if there's a limit.
pub type Headroom { bytes: Int? }

// Call this before a change, which can't measure anything itself.
pub fn measure() -> Headroom {
  limit = runtime.read(:memory_limit) else return Headroom { bytes: none }

  // The runtime stops requests once three quarters of its limit is in use.
  Headroom { bytes: runtime.read(:memory_long_lived).map(used => limit / 4 * 3 - used) }
}

// Whether storing more could leave a stop no room to work on a queue of this size.
pub fn Headroom.is_short(self, queue_size: Int) -> Bool {
  @bytes is some(left) and left < queue_size * stop_bytes_per_command
}
