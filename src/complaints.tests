// Shows a mistake in an input as one line, for a test to compare.
import ./lines { Mistake }

// A mistake that's about the whole file is shown at line 0.
pub fn text(mistake: Mistake) -> Text { "{mistake.line else 0}: {mistake.message}" }

// It's "none" if the input is accepted.
pub fn about<T>(read_input: fn() -> T fails Mistake) -> Text {
  _ = read_input() catch e { return text(e) }
  "none"
}
