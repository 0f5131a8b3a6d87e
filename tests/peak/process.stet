// The programs in this folder go by the operating system's count of their own memory, which a test
// can't see. The scripts in test/ build and run them.
import unix { Process }

pub fn peak_bytes() -> Int {
  :ok(_, _, peak) = Process.resource_usage() else panic("the peak memory can't be read")
  peak
}
