// Why a drawing is refused.

pub type Problem =
  // The file is a binary DXF or a DWG.
  | not_text
  // The file ends before its EOF record, so part of the drawing may be missing.
  | truncated
  | malformed(Damage)

// A place where a file breaks the format. Lines are numbered from 1.
pub data Damage { line: Int, expected: Text }

pub fn Problem.at(line: Int, expected: Str) -> Problem { :malformed(Damage { line, expected }) }

pub Problem is Shown {
  fn text(self) -> Text {
    match self {
      :not_text => "this is a binary drawing, so save it as a text (ASCII) DXF"
      :truncated => "the file ends before its EOF record"
      :malformed(damage) => "line {damage.line}: expected {damage.expected}"
    }
  }
}
