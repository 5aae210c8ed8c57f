// Reads and writes lists of names. A name is any bytes but NUL, and needn't be UTF-8.

pub type Name = List<u8>

// What ends each name in a list.
pub table Separator | byte: u8 {
  newline           | '\n'
  nul               | 0
}

// The input was to be read as lines, but has a NUL, which no argument can hold.
pub data NulInLines {}

// The parts that aren't empty, each at its first place.
spec fn distinct_names(parts: [Name]) -> [Name] {
  // No name is lost, altered, made up or doubled.
  claim every name: Name { result.has(name) == (name.size > 0 and parts.has(name)) }
  claim every name: Name { result.count_of(name) <= 1 }

  last = parts.last() else return []
  before = distinct_names(parts[..parts.size - 1])
  if last.is_empty() or before.has(last) { before } else { before + [last] }
}

// Returns each name once, in the order of first appearance. Nothing is trimmed or unquoted, and the
// last name needs no separator after it.
pub fn parse(input: [u8], separator: Separator) -> List<Name> {
  claim fails == (separator is :newline and input.has(0))
  claim if succeeds { result == distinct_names(input.parts(separator.byte)) }

  if separator is :newline and input.has(0) { fail NulInLines {} }
  var distinct = Set<Name>()
  spec parts = input.parts(separator.byte)
  for name in input.split(separator.byte) {
    invariant _rest.remaining().size <= parts.size
    invariant _rest.remaining() == parts[parts.size - _rest.remaining().size..]
    invariant distinct.keys() == distinct_names(parts[..parts.size - _rest.remaining().size])

    if not name.is_empty() { distinct.add(copy name) }
  }

  distinct.keys()
}

// Each name as it is, and then the separator.
pub spec fn written(names: [Name], separator: Separator) -> [u8] {
  names.flat_map(name => name + [separator.byte])
}

// Writes names in the form that `parse` reads.
pub fn join(names: [Name], separator: Separator) -> List<u8> {
  claim result == written(names, separator)

  var joined = List<u8>()
  for name in names {
    joined.extend(name)
    joined.push(separator.byte)
  }

  joined
}

// A list that's saved reads back as just the names that were put in it.
pub proof fn a_list_reads_back(names: [Name], separator: Separator) {
  require every name in names {
    name.size > 0 and not name.has(0) and not name.has(separator.byte)
  }

  require every at, name in names { not names[..at].has(name) }
  claim parse(join(names, separator), separator) == names

  written_splits_into_names(names, separator)
  distinct_names_are_kept(names)
}

proof fn written_splits_into_names(names: [Name], separator: Separator) {
  require every name in names { not name.has(0) and not name.has(separator.byte) }
  claim written(names, separator).parts(separator.byte) == names + [[]]
  claim separator is :nul or not written(names, separator).has(0)

  if names.first() is some(first) {
    written_splits_into_names(names[1..], separator)
    prove names == [first] + names[1..]
  }
}

proof fn distinct_names_are_kept(names: [Name]) {
  require every at, name in names { name.size > 0 and not names[..at].has(name) }
  claim distinct_names(names) == names

  if names.size > 0 { distinct_names_are_kept(names[..names.size - 1]) }
}
