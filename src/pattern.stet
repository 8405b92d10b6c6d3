// A way to name signals, which the stations file and `--ignore` both use. A pattern is a signal's
// exact name, or ends in `*` and matches every name that begins with the rest.

// `stem` is the pattern without its `*`.
pub data Pattern { stem: Text, is_exact: Bool }

pub Pattern is Shown {
  fn text(self) -> Text {
    if @is_exact { @stem } else { "{@stem}*" }
  }
}

pub fn Pattern.matches(self, signal: Str) -> Bool {
  if @is_exact { signal == @stem } else { signal.starts_with(@stem) }
}

pub table BadPattern | reason: LogLine {
  empty              | "a pattern is empty"
  inner_star         | "a * can only end a pattern"
}

// Spaces around it are dropped.
pub fn Pattern.parse(written: Str) -> Pattern {
  text = written.trim()
  if text.is_empty() { fail BadPattern.empty }
  stem = text.trim_suffix("*")
  if stem.has('*') { fail BadPattern.inner_star }
  Pattern { stem, is_exact: stem == text }
}
