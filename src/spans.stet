// Lengths of time, as the timekeeper gives them and as they're shown.

pub type Span = Duration where it >= 0s, "can't be negative"

// As in 2:09:05.250.
pub fn span_text(span: Span) -> Text {
  ms = span.ms()
  seconds = ms / 1000
  "{seconds / 3600}:{(seconds / 60 % 60).zero_pad(2)}:{(seconds % 60).zero_pad(2)}.{(ms % 1000).zero_pad(3)}"
}
