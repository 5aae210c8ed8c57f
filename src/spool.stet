// Holds what a run writes until it's known whether the run succeeded. Long output goes to a
// temporary file with no name, so memory stays small and a kill leaves nothing behind.
import file_changes
import io

// The bytes in `file` come before those in `recent`. `loss` is why some couldn't be kept.
pub type Spool {
  memory_limit: Size,
  file: io.File? = none,
  recent: List<u8> = [],
  loss: io.Error? = none,
}

pub fn Spool.new(memory_limit: Size = 8 << 20) -> Spool { Spool { memory_limit } }

// A failure is kept for `read_with`, since it doesn't matter if the output is never wanted.
pub fn Spool.add(edit self, bytes: [u8]) {
  if @loss is not none { return }
  @recent.extend(bytes)
  if @recent.size <= @memory_limit { return }
  @write_recent() catch e {
    @loss = e
    @file = none
  }

  @recent.clear()
}

fn Spool.write_recent(edit self) {
  if @file is none { @file = file_changes.create_unnamed(io.temp_folder()) }
  if @file is some(file) { file.add(@recent) }
}

// Passes on all that was added, in pieces. If any was lost, it passes on nothing and fails.
pub fn Spool.read_with(self, each_piece: fn([u8]) fails io.Error) {
  if @loss is some(loss) { fail loss }
  if @file is some(file) { file.read_with(each_piece) }
  if not @recent.is_empty() { each_piece(@recent) }
}
