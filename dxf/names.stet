// Reads, compares and writes the names of layers and blocks.

import unicode
import /problem { Problem }
import ./records { Group }

// What a drawing from before 2007 says that its text is encoded in. Later ones use UTF-8.
pub type CodePage = windows_1252 | other

pub fn CodePage.named(name: [u8]) -> CodePage {
  if name.equals_no_case_ascii("ANSI_1252") { :windows_1252 } else { :other }
}

// Two names mean the same layer or block if they have the same key. Case is folded a letter at a
// time, since unicode.name_key would take Maße and Masse for one word.
pub fn key(name: Str) -> Text { unicode.fold_simple(unicode.nfd(unicode.trim(name))) }

// Many programs write UTF-8 whatever their header says, so that's tried first.
pub fn decode(group: Group, code_page: CodePage) -> Text {
  if group.value.utf8() is some(text) { return unescape(text, group.line) }
  if code_page is :other {
    fail Problem.at(group.line, "a name in UTF-8 or Windows-1252, so save as DXF 2007 or later")
  }

  unescape(from_windows_1252(group.value), group.line)
}

// Windows-1252 differs from Unicode only in the bytes from 0x80 to 0x9F.
const windows_1252_extras: List<Char> =
  "€\u{81}‚ƒ„…†‡ˆ‰Š‹Œ\u{8d}Ž\u{8f}\u{90}‘’“”•–—˜™š›œ\u{9d}žŸ".char_list()

fn from_windows_1252(bytes: [u8]) -> Text {
  var text = ""
  for byte in bytes {
    text.push_char(windows_1252_extras.get(Int(byte) - 0x80) else Char(byte))
  }

  text
}

// An escape, such as \U+00E4, stands for one UTF-16 code unit.
const escape_prefix = "\\U+"

fn unescape(text: Str, line: Int) -> Text {
  if not text.contains(escape_prefix) { return text }

  var units = List<u16>(), rest = text
  while rest.cut_text(escape_prefix) is (before, some(after)) {
    digits = after.first_bytes(4)
    unit =
      parse_code_unit(digits) else fail Problem.at(line, "four hex digits after {escape_prefix}")
    units.extend_utf16(before)
    units.push(unit)
    rest = after[digits.size..]
  }

  units.extend_utf16(rest)
  name = Text.from_utf16(units)

  // Half of a surrogate pair would be replaced, and two names could then become one.
  if code_units(name) != units { fail Problem.at(line, "escapes that make whole characters") }
  name
}

fn parse_code_unit(digits: Str) -> u16? {
  if digits.size == 4 { u16.of(try digits.parse_digits(16)) } else { none }
}

// Writes a name in printable ASCII, which means the same in every code page.
pub fn encode(name: Str) -> Text {
  // So a name can't begin a line of its own, and pass for a shape.
  claim every byte in result.bytes { ' ' <= byte <= '~' }

  var text = ""
  units = code_units(name)
  for at, unit in units {
    // A reader takes a space at either end for padding.
    is_plain = if unit == ' ' {
      0 < at < units.size - 1
    } else {
      ' ' < unit <= '~' and unit != '\\'
    }

    if is_plain {
      text.push(u8(unit))
    } else {
      text.add("{escape_prefix}{Int(unit).hex(4).upper_ascii()}")
    }
  }

  text
}

fn code_units(text: Str) -> List<u16> {
  var units = List<u16>()
  units.extend_utf16(text)
  units
}
