import system { FakeDisk }
import unix { FakeMachine, FakeProcess }

const gibibyte = 1_073_741_824.0

// The machine has 16 of those.
with Machine = FakeMachine.new(), Process = FakeProcess.new(), Fs, Disk, FileInfo = FakeDisk.new()

test "it can supply all of its memory and its swap, and no more" {
  expect can_supply(16.0 * gibibyte) and not can_supply(17.0 * gibibyte)
  Fs.files["/proc/meminfo"] = copy "SwapCached:  0 kB\nSwapTotal:   2097152 kB\n".bytes
  expect can_supply(18.0 * gibibyte) and not can_supply(19.0 * gibibyte)
}

test "the process's own limits count too" {
  Process.limits[each(:memory, :heap)] = (1 << 30, 1 << 40)
  expect can_supply(gibibyte) and not can_supply(2.0 * gibibyte)
}
