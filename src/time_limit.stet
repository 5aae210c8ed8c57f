// Reads the user's time limit, and works out how long a run may take.

// A decimal number above 0.
pub type Seconds { count: F64 }

pub Seconds is Shown {
  fn text(self) -> Text { "{@count}" }
}

pub Seconds is FromText {
  misfit = "must be a decimal number above 0, such as 30 or 0.25"

  fn read(text: Str) -> Seconds? {
    (whole, fraction) = text.cut('.')
    digits = "{whole}{fraction else ""}".into_bytes()
    if not digits.all(byte => byte.is_digit()) or digits.all(byte => byte == '0') { return none }

    // In this form, only a number that's too large has no F64.
    Seconds { count: text.to_float() else F64.max_value() }
  }
}

pub data TimeLimit { per_run: Seconds, per_name: Seconds? = none }

// A limit that's too long for a Duration, at 36,000 years, is never reached.
pub fn TimeLimit.for_run(self, name_count: Size) -> Duration {
  for_names = (@per_name?.count else 0.0) * F64(name_count)
  Duration.from_float_seconds(@per_run.count + for_names) else forever
}
