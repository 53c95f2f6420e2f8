// How a script fails.

data Mismatch { what: Text }

Mismatch is Shown {
  fn text(self) -> Text { @what }
}

pub fn check(holds: Bool, what: Str) {
  if not holds { fail Mismatch { what } }
}
