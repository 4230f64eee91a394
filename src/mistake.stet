// Why a cut list or a rendered list is refused.

// `line` counts from 1.
pub data Mistake { line: Int, message: Text }

pub Mistake is Shown {
  fn text(self) -> Text { "line {@line}: {@message}" }
}
