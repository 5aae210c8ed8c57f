fn named(texts: [Str]) -> List<Name> { texts.map(text => copy text.bytes) }

test "a line is a name, with its spaces, quotes and carriage return" {
  expect parse(" a b \n'c'\\\r\nlast", :newline) == named([" a b ", "'c'\\\r", "last"])
}

test "names that end with NUL keep their line breaks" {
  expect parse("a\nb\0\n\0", :nul) == named(["a\nb", "\n"])
}

test "an empty name is skipped, and a repeated one counts once" {
  expect parse("b\n\na\nb\n\n", :newline) == named(["b", "a"])
  expect parse("", each(Separator.all)).is_empty()
}

expect parse("a\0b\0", :newline) fails NulInLines {}

test "any names survive being written and read again" (drawn: List<Name>, separator: Separator) {
  var names = List<Name>()
  for name in drawn {
    if name.size > 0 and not name.has(0) and not name.has(separator.byte) {
      names.push_unique(name)
    }
  }

  expect parse(join(names, separator), separator) == names
}
