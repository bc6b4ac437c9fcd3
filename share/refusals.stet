// Why a machine can't be entered. The workbench warns in the words that the server refuses in.

pub const lifted_pen = "This machine lifts its pen, which has to stay down in this contest."

// This follows the byline of the twin's designer, which the page draws in its own way.
pub fn has_entered_twin(title: Str) -> Text {
  "has already entered this very machine, as “{title}”. Change something first."
}
