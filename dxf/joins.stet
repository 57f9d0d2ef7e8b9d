// Notices a second drawing in what's left of a file once the first has ended.

const line_breaks = ascii_set("\r\n")

// Looks for the start of a section, which is a code 0 and the value SECTION. That code may be at
// the end of `first_line`. Any line is tried as a code, since stray text can put the lines out of
// step.
pub fn has_section(first_line: [u8], following: [u8]) -> Bool {
  var previous = first_line, rest = following
  while not rest.is_empty() {
    (line, after) = rest.cut_in(line_breaks)
    rest = after else []
    value = line.trim()
    if value == "SECTION" and could_be_code_zero(previous) { return true }
    if not value.is_empty() { previous = value }
  }

  // This is how one starts in a binary DXF.
  following.contains("\u{0}SECTION\u{0}")
}

// A number has to be 0, so 10 won't do. Any other line only has to end with a 0, since the code may
// have run on from "EOF", a byte order mark or other text.
fn could_be_code_zero(line: [u8]) -> Bool {
  if line.to_int() is some(code) { code == 0 } else { line.ends_with("0") }
}
