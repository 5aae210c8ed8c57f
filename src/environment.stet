// Measures the variables that a run inherits, since they count toward the limit on its arguments.
import io
import system

// As NAME=VALUE. Some can't be read, such as the value of one that has a slash in its name.
pub fn variables() -> List<Text> {
  Env.names().map(name => if Env.get_any(name) is some(value) { "{name}={value}" } else { name })
}

// How many bytes the environment has beyond these variables. Without /proc, none are known of.
pub fn unread_bytes(known: [Text]) -> Size {
  stat = io.read("/proc/self/stat") catch _ { return 0 }
  size = size_in_stat(stat) else return 0
  Size(max(size - known.sum(variable => system.raw_name_bytes(variable).size + 1), 0))
}

// In proc_pid_stat(5), fields 50 and 51 are where the environment starts and ends. Field 2 is the
// program's name in parentheses, which may hold any character.
fn size_in_stat(stat: [u8]) -> Size? {
  (_, after_name) = stat.cut_last(')')
  fields = (try after_name).words().list()
  start = try (try fields.get(50 - 3)).to_int()
  end = try (try fields.get(51 - 3)).to_int()
  Size.of(end - start)
}
