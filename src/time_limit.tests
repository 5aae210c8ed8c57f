fn seconds(text: Str) -> Seconds { Seconds.read(text) else panic("{text} was refused") }

fn limit_of(text: Str) -> Duration { TimeLimit { per_run: seconds(text) }.for_run(1) }

test "seconds are a decimal number above 0" {
  expect limit_of("30") == 30s and limit_of("0.25") == 250ms
  expect limit_of("007.500") == 7500ms and limit_of(".5") == 500ms and limit_of("5.") == 5s
}

test "anything else is refused" {
  expect Seconds.read(each("", ".", "0", "0.000", "-1", "+1", " 1", "1 ", "1,5", "1.2.3")) is none
  expect Seconds.read(each("1s", "1e3", "0x10", "1_000", "inf", "nan", "１")) is none
}

test "no number is too small or too large" {
  expect limit_of("0.{"0".repeat(each(9, 400))}1") == 0s
  expect limit_of("9".repeat(each(20, 400))) == forever
}

test "each name adds its share, however small" {
  expect TimeLimit { per_run: seconds("0.5"), per_name: seconds("1") }.for_run(3) == 3500ms
  expect TimeLimit { per_run: seconds("1"), per_name: seconds("0.0000001") }.for_run(500_000)
    == 1050ms
  expect TimeLimit { per_run: seconds("2") }.for_run(1000) == 2s
}
