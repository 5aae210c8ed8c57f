fn name_of(size: Size) -> Name { List.filled(size, u8('x')) }

// Packs names of these sizes, and returns where each batch starts and ends.
fn packed(sizes: [Size], room: Room) -> List<(Int, Int)> {
  pack(sizes.map(size => name_of(size)), room).map(batch => (Int(batch.start), Int(batch.end)))
}

test "a batch is filled to the last byte, counting each name's NUL and pointer" {
  expect packed([1, 1, 1], Room { bytes: 30 }) == [(0, 3)]
  expect packed([1, 1, 1], Room { bytes: 29 }) == [(0, 2), (2, 3)]
}

test "a batch has no more names than were asked for" {
  expect packed([1, 1, 1, 1, 1], Room { bytes: 1000, names: 2 }) == [(0, 2), (2, 4), (4, 5)]
}

test "a name that's too long for any run is left out" {
  expect packed([1, 22, 21], Room { bytes: 30 }) == [(0, 1), (2, 3)]
  expect packed([131_071, 131_072, 1], Room { bytes: 1 << 20 }) == [(0, 1), (2, 3)]
  expect packed([1], Room { bytes: -5 }).is_empty()
}

test "a word before each name takes bytes, but isn't counted as a name" {
  expect packed([1, 1, 1], Room { bytes: 63, word_cost: 11 }) == [(0, 3)]
  expect packed([1, 1, 1], Room { bytes: 62, word_cost: 11 }) == [(0, 2), (2, 3)]
  expect packed([1, 1, 1], Room { bytes: 1000, names: 2, word_cost: 11 }) == [(0, 2), (2, 3)]
}

test "a name that doesn't fit beside its word is left out" {
  expect packed([10, 11, 1], Room { bytes: 30, word_cost: 11 }) == [(0, 1), (2, 3)]
}

test "a batch ends only where the next name wouldn't fit" (
  sizes: List<u8>,
  bytes: u16,
  word_cost: u8,
) {
  room = Room { bytes: Int(bytes) % 1000, word_cost: each(0, Size(word_cost)) }
  for (start, end) in packed(sizes.map(size => Size(size)), room) {
    if end < sizes.size {
      expect sizes[start..end + 1].sum(size => room.word_cost + Int(size) + 9) > room.bytes
    }
  }
}

test "the limit is a quarter of the stack, from 128 KiB to 6 MiB" {
  expect system_limit(8 << 20) == 2_097_152
  expect system_limit(256 << 10) == 131_072
  expect system_limit(1 << 62) == 6_291_456
}

test "half of a small stack is left for the command" {
  expect system_limit(128 << 10) == 65_536
  expect system_limit(64 << 10) == 32_768
}

test "the command and its variables take room from the names" {
  expect bytes_for_names(8 << 20, [name_of(5), name_of(100)]) == 2_097_152 - 10_496 - 14 - 109
}
