// Packs names into batches that Linux will accept as a command's arguments. The sizes here are
// those of execve(2), "Limits on size of arguments and environment".
import ./names { Name }

// The names at the positions `start..end` of the input.
pub data Batch { start: Size, end: Size } where start < end

pub fn Batch.size(self) -> Size { @end - @start }

pub fn Batch.has(self, position: Int) -> Bool { @start <= position < @end }

pub type NameCount = Int where it >= 1

// What one batch may hold. `bytes` is compared with the sum of its names' costs, and of a
// `word_cost` for each, which pays for a word that goes before it.
pub data Room { bytes: Int, names: NameCount? = none, word_cost: Size = 0 }

// The kernel allows one argument 32 pages, including its NUL.
const max_name_bytes = 32 * 4096 - 1

// The kernel also copies the program's path, and for a script its path again and its #! line. POSIX
// has xargs leave 2,048 bytes more, so that a wrapper can add a variable and pass the names on.
const headroom = 2 * 4096 + 256 + 2048

// What an argument or a variable takes of the limit: its bytes, a NUL and a pointer.
pub fn cost(word: [u8]) -> Int { word.size + 1 + 8 }

// The most that arguments and variables may cost together, given the soft limit on the stack. They
// are kept on that stack, so half of a small one is left for the command to run in.
fn system_limit(stack_bytes: Int) -> Int {
  claim result <= stack_bytes / 2

  min((stack_bytes / 4).clamp(128 << 10, 6 << 20), stack_bytes / 2)
}

// Whether execve accepts these arguments and variables, with 10 KB to spare for the program's path.
pub spec fn is_within_limit(cost: Int, stack_bytes: Int) -> Bool {
  needed = cost + 10_240
  (needed <= 131_072 or 4 * needed <= stack_bytes)
    and needed <= 6_291_456
    and 2 * needed <= stack_bytes
}

// Returns the bytes that are left for names, beside the command's own words and its variables,
// which are written as NAME=VALUE. It's negative if those are too large by themselves.
pub fn bytes_for_names(stack_bytes: Int, words_and_variables: [List<u8>]) -> Int {
  claim is_within_limit(result + total_cost(words_and_variables), stack_bytes)

  system_limit(stack_bytes) - headroom - words_and_variables.sum(word => cost(word))
}

fn Room.cost_of(self, name: [u8]) -> Int { @word_cost + cost(name) }

// Whether a batch could hold this name, if it held no other.
pub fn Room.can_hold(self, name: [u8]) -> Bool {
  claim result == (name.size < 131_072 and @word_cost + name.size + 9 <= @bytes)

  name.size <= max_name_bytes and @cost_of(name) <= @bytes
}

pub spec fn total_cost(names: [Name]) -> Int { names.sum(name => name.size + 9) }

// Whether one run may be given these names.
pub spec fn Room.holds(self, names: [Name]) -> Bool {
  total_cost(names) + names.size * @word_cost <= @bytes
    and (if @names is some(most) { names.size <= most } else { true })
    and every name in names { name.size < 131_072 }
}

pub spec fn fits(batch: Batch, names: [Name], room: Room) -> Bool {
  batch.end <= names.size and room.holds(names[batch.start..batch.end])
}

// Whether these are names of the batch, each just once.
pub spec fn is_drawn_from(positions: [Size], batch: Batch) -> Bool {
  every position: Size {
    positions.count_of(position) <= if batch.has(position) { 1 } else { 0 }
  }
}

pub spec fn names_at(positions: [Size], names: [Name]) -> [Name] {
  positions.map(position => names.get(position) else [])
}

// How many of the batches have the name at this position.
pub spec fn holders(batches: [Batch], position: Int) -> Int {
  batches.count(batch => batch.start <= position < batch.end)
}

// Fills each batch as far as it can, in the order of the input. A name that no batch could hold is
// left out.
pub fn pack(names: [Name], room: Room) -> List<Batch> {
  claim every batch in result { fits(batch, names, room) }
  claim every position, name in names {
    holders(result, position) == if room.can_hold(name) { 1 } else { 0 }
  }

  var batches = List<Batch>(), start: Size = 0
  while start < names.size {
    invariant every batch in batches { fits(batch, names, room) and batch.end <= start }

    if room.can_hold(names[start]) {
      batch = fullest_batch(names, start, room)
      batches.push(batch)
      start = batch.end
    } else {
      start += 1
    }
  }

  batches
}

fn fullest_batch(names: [Name], start: Size, room: Room) -> Batch {
  require start < names.size and room.can_hold(names[start])
  claim result.start == start and fits(result, names, room)
  claim every position in result.start..result.end { room.can_hold(names[position]) }

  var end: Size = start + 1, bytes_left = room.bytes - room.cost_of(names[start])
  while end < names.size {
    invariant 0
      <= bytes_left
      == room.bytes - total_cost(names[start..end]) - (end - start) * room.word_cost

    is_full = room.names is some(most) and end - start == most
    if is_full or not room.can_hold(names[end]) or room.cost_of(names[end]) > bytes_left { break }
    bytes_left -= room.cost_of(names[end])
    end += 1
  }

  Batch { start, end }
}

// Narrowing runs some of a batch's names, which needn't be neighbors.
pub proof fn a_selection_fits(positions: [Size], batch: Batch, names: [Name], room: Room) {
  require fits(batch, names, room) and is_drawn_from(positions, batch)
  claim room.holds(names_at(positions, names))

  a_selection_is_no_larger(positions, names, batch.start, batch.end)
}

// By induction on `end`: the name just before it is picked once or not at all.
proof fn a_selection_is_no_larger(positions: [Size], names: [Name], start: Int, end: Int) {
  require 0 <= start <= end <= names.size
  require every position: Size {
    positions.count_of(position) <= if start <= position < end { 1 } else { 0 }
  }

  claim positions.size <= end - start
  claim total_cost(names_at(positions, names)) <= total_cost(names[start..end])
  decreases end - start

  if start == end { return }
  if positions.find(Size(end - 1)) is some(at) {
    a_selection_is_no_larger(positions.without(at), names, start, end - 1)
  } else {
    a_selection_is_no_larger(positions, names, start, end - 1)
  }
}
