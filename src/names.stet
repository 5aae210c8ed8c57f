// Reads and writes lists of names. A name is any bytes but NUL, and needn't be UTF-8.

pub type Name = List<u8>

// What ends each name in a list.
pub table Separator | byte: u8 {
  newline           | '\n'
  nul               | 0
}

// The input was to be read as lines, but has a NUL, which no argument can hold.
pub data NulInLines {}

// Returns each name once, in the order of first appearance. Nothing is trimmed or unquoted, and the
// last name needs no separator after it.
pub fn parse(input: [u8], separator: Separator) -> List<Name> {
  if separator is :newline and input.has(0) { fail NulInLines {} }
  var distinct = Set<Name>()
  for name in input.split(separator.byte) {
    if not name.is_empty() { distinct.add(copy name) }
  }

  distinct.keys()
}

// Writes names in the form that `parse` reads.
pub fn join(names: [Name], separator: Separator) -> List<u8> {
  var joined = List<u8>()
  for name in names {
    joined.extend(name)
    joined.push(separator.byte)
  }

  joined
}
