// How times and lists are written on the screen.
import ./cycle { Step }

pub fn duration(millis: Int) -> Text {
  if millis < 0 { return "-{duration(-millis)}" }
  if millis < 1000 { return "{millis} ms" }
  if millis < 60_000 {
    return "{millis / 1000}.{(millis % 1000 / 10).zero_pad(2)} s"
  }

  seconds = millis / 1000
  if seconds < 3600 { return "{seconds / 60} min {seconds % 60} s" }
  "{seconds / 3600} h {seconds / 60 % 60} min"
}

pub fn seconds(millis: Int) -> Text { "{F64(millis) / 1000.0} s" }

pub fn listed(steps: [Step]) -> Text { steps.map(step => "{step}").join(", ") }

// Names what a lag is counted from.
pub fn origin(steps: [Step]) -> Text {
  if steps.is_empty() { "the start" } else { steps.map(step => "{step}").join(" and ") }
}

expect [0, 999, 1000, 59_999, -1500].map(duration)
  == ["0 ms", "999 ms", "1.00 s", "59.99 s", "-1.50 s"]

expect [60_000, 3_599_999, 90_060_000].map(duration) == ["1 min 0 s", "59 min 59 s", "25 h 1 min"]
