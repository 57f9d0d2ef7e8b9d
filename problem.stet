// Why a drawing or a setting is refused.

pub type Problem =
  // The file is a binary DXF or a DWG.
  | not_text
  // The file ends before its EOF record, so part of the drawing may be missing.
  | truncated
  | malformed(Damage)
  // A block is placed, but never defined.
  | missing_block(Text)
  // A block is placed, and has more than one definition.
  | ambiguous_block(Text)
  // Each of these blocks places the next, and the last places the first.
  | circular_blocks(List<Text>)
  // Expanding the blocks would take more pieces than this limit.
  | too_many_pieces(Size)
  // The flat drawing would have more bytes than this limit.
  | too_many_bytes(Size)
  // A shape is moved or scaled past the largest floating-point number.
  | out_of_range
  // A layer was chosen that no drawing has.
  | unknown_layer(Text)
  // The scale isn't a finite number above zero.
  | bad_scale
  // There's a scale, but no drawing states a unit and the caller gave none.
  | scale_without_unit
  // One of the window's numbers isn't finite, or its width or height isn't above zero.
  | bad_window
  | frame_without_window
  // The frame's layer is blank, is 0 or is one that a drawing has.
  | bad_frame_layer(Text)
  // The tolerance isn't a finite number above zero.
  | bad_tolerance
  // The file has a section after its EOF record, or a second header.
  | joined_drawings

// A place where a file breaks the format. Lines are numbered from 1.
pub data Damage { line: Int, expected: Text }

pub fn Problem.at(line: Int, expected: Str) -> Problem { :malformed(Damage { line, expected }) }

pub Problem is Shown {
  fn text(self) -> Text {
    match self {
      :not_text => "this is a binary drawing, so save it as a text (ASCII) DXF"
      :truncated => "the file ends before its EOF record"
      :malformed(damage) => "line {damage.line}: expected {damage.expected}"
      :missing_block(name) => "block {name} is placed, but never defined"
      :ambiguous_block(name) => "block {name} is defined more than once"
      :circular_blocks(names) => "these blocks contain themselves: {names.join(", ")}"
      :too_many_pieces(limit) => "the plan expands to more than {limit} pieces (max_pieces)"
      :too_many_bytes(limit) => "the flat drawing would be more than {limit} bytes (max_bytes)"
      :out_of_range => "a shape is moved or scaled past the largest number"
      :unknown_layer(name) => "no drawing has a layer named {name}"
      :bad_scale => "the scale has to be a finite number above zero"
      :scale_without_unit => "the scale needs a unit, and no drawing states one"
      :bad_window => "the window needs finite numbers, and a width and height above zero"
      :frame_without_window => "the frame needs a window"
      :bad_frame_layer(name) =>
        "the frame needs a new layer, and \"{name}\" is blank, 0 or in a drawing"
      :bad_tolerance => "the tolerance has to be a finite number above zero"
      :joined_drawings => "this has more than one drawing, so give each drawing as its own file"
    }
  }
}
