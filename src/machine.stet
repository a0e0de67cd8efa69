// How much memory the system would give this process. That's worked out from its limits, since the
// runtime prints a stack trace whenever memory is refused.
import io
import unix { Machine, Process, Resource }

const memory_resources: List<Resource> = [:memory, :heap]

// A limit that the system won't tell refuses nothing.
pub fn can_supply(bytes: F64) -> Bool {
  for resource in memory_resources {
    if Process.resource_limit(resource) is :ok(limit, _) and bytes > F64(limit) { return false }
  }

  :ok(memory) = Machine.memory() else return true
  bytes <= F64(memory.total) or bytes <= F64(memory.total) + (swap_bytes() else 0.0)
}

// Only Linux says.
fn swap_bytes() -> F64? {
  text = io.read_text("/proc/meminfo") catch _ { return none }
  rest = try text.cut_text("SwapTotal:").1
  1024.0 * F64(try rest.words().first()?.to_int())
}
