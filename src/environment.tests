// This was read from Linux, by a process that had 49 bytes of variables.
fn stat_of(program: Str) -> Text {
  [
    "27577 ({program}) R 27566 27566 1558 0 -1 4194304 3012 6642 13 2 3 3 2 3 20 0 1 0 47519",
    "448327680 400 18446744073709551615 140431999950848 140432001388544 140736297161296 0 0 0",
    "16781312 16781312 0 0 0 0 17 2 0 0 0 0 0 140432001388544 140432001404928 93825150173184",
    "140736297164732 140736297164734 140736297164734 140736297164783 0\n",
  ].join(" ")
}

test "the environment's size is found whatever the program is called" (program: Text) {
  expect size_in_stat(stat_of(each("culprit", "a) b (c", program))) == 49
}

test "a kernel that doesn't give the size has none read into it" {
  expect size_in_stat(each("", "1 (init) S 0 1 1")) is none
}
