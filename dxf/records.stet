// Splits a DXF file into records. The file is a series of groups, each a numeric code on one line
// and a value on the next. A group with code 0 begins a record, and names its kind.

import /problem { Problem }
import ./joins { has_section }
import ./kinds { Points, Supported }

// Values stay as bytes, since those that we never look at may be in any encoding. `line` is the
// value's.
pub data Group { code: Int, value: [u8], line: Int }

// `supported` is none unless the record is one of the entities that we read.
pub data Record { kind: Str, supported: Supported?, line: Int, groups: List<Group> }

// Says that the plan depends on the groups of this record.
pub fn Record.is_read(self) -> Bool {
  @supported is not none or @kind is "SECTION" | "LAYER" | "BLOCK" | "VERTEX"
}

pub type Reader { pub readonly rest: [u8], lines_read: Int }
  claim 0 <= @lines_read <= Size.max_items() - @rest.size

const kind_code = 0
const point_code = 10
const vertex_count_code = 90
const application_code = 102
const comment_code = 999

// This is the format's limit. A kind is looked up each time that its block is placed, so a longer
// one could make a small file very slow.
const max_kind_size = 255

pub fn Reader.new(file: [u8]) -> Reader {
  if file.starts_with("AutoCAD Binary DXF") or file.starts_with("AC10") { fail Problem.not_text }
  Reader { rest: file.strip_prefix("\u{feff}") else file, lines_read: 0 }
}

// Returns the next record, or none at the EOF record. Anything but a section may follow that.
pub fn Reader.next(edit self) -> Record? {
  claim @rest.size <= old @rest.size and if succeeds { @rest.size < old @rest.size }

  (kind, line) = @next_kind()
  if @is_at_join(kind) { fail Problem.joined_drawings }
  if kind == "EOF" { return none }

  (groups, unclosed_list) = @next_groups()
  record = Record { kind, supported: Supported.named(kind), line, groups }
  record.check_lists(unclosed_list)
  record.check_points()
  record
}

// Reads the group that begins a record, and returns its kind and its line. This, next_groups and
// next_group are inline, since as calls they make reading up to a tenth more work.
inline fn Reader.next_kind(edit self) -> (Str, Int) {
  claim @rest.size <= old @rest.size and if succeeds { @rest.size < old @rest.size }

  var head = @next_group()
  while head.code == comment_code { head = @next_group() }

  kind = head.value.utf8() else ""
  if head.code != kind_code or not 1 <= kind.size <= max_kind_size {
    fail Problem.at(head.line, "the kind of a record")
  }

  (kind, head.line)
}

// Says that the kind that was just read ends one drawing, and that another follows.
fn Reader.is_at_join(self, kind: Str) -> Bool {
  run_on = kind.strip_prefix("EOF") else return false

  // With no line break after its EOF, a drawing runs on into the next one's first code, as in
  // "EOF0". That puts a value where a code should be. If a code does follow, it's just a record.
  if not run_on.is_empty() and @peek_code() is not none { return false }
  has_section(kind, @rest)
}

// Reads the rest of a record, without its comments or its applications' lists. Those go from
// "{NAME" to "}", may use any code, and may include other lists. If any is never closed, this also
// returns the line where the first such began.
inline fn Reader.next_groups(edit self) -> (List<Group>, Int?) {
  claim @rest.size <= old @rest.size

  var groups = List<Group>(), open_lists = List<Int>()
  while @peek_code() != kind_code {
    group = @next_group()
    if group.code != application_code {
      if open_lists.is_empty() and group.code != comment_code { groups.push(group) }
    } else if group.value.starts_with("\{") {
      open_lists.push(group.line)
    } else if group.value.ends_with("}") {
      _ = open_lists.pop()
    }
  }

  (groups, open_lists.first())
}

// A list that's never closed hides all the groups after it, such as a placement's layer.
fn Record.check_lists(self, unclosed_list: Int?) {
  if unclosed_list is some(line) and @is_read() {
    fail Problem.at(line, "a group 102 to close this one")
  }
}

// Each shape has a point. So a record with too many has run on into a shape that lost its group 0,
// and a polyline with too few has lost a vertex.
fn Record.check_points(self) {
  points = @groups.count(group => group.code == point_code)
  match @points_allowed() {
    :at_most(most) => if points > most {
      fail Problem.at(@line, "fewer points (group 10) in this {@kind}")
    }
    :as_many_as_stated => if @find(vertex_count_code) is some(stated)
        and stated.value.to_int() != points {
      fail Problem.at(stated.line, "{points}, the number of vertices in this {@kind}")
    }
    :any_number => {}
  }
}

fn Record.points_allowed(self) -> Points {
  if @supported is some(supported) { return supported.points }
  match @kind {
    "VERTEX" | "BLOCK" => :at_most(1)
    "SEQEND" => :at_most(0)
    "SECTION" if @find(2) is some(name) and name.value != "HEADER" => :at_most(0)
    else => :any_number
  }
}

fn Reader.peek_code(self) -> Int? { @rest.cut('\n').0.trim().to_int() }

inline fn Reader.next_group(edit self) -> Group {
  claim @rest.size <= old @rest.size and if succeeds { @rest.size < old @rest.size }

  code = @next_line().to_int() else fail Problem.at(@lines_read, "a group code")
  value = @next_line()
  Group { code, value, line: @lines_read }
}

fn Reader.next_line(edit self) -> [u8] {
  claim @rest.size <= old @rest.size and if succeeds { @rest.size < old @rest.size }

  if @rest.is_empty() { fail Problem.truncated }
  (line, rest) = @rest.cut('\n')
  @rest = rest else []
  @lines_read += 1
  line.trim()
}

pub fn Group.number(self) -> F64 { @value.to_float() else fail Problem.at(@line, "a number") }

pub fn Group.integer(self, low: Int, high: Int) -> Int {
  if @value.to_int() is some(number) and low <= number <= high { return number }
  fail Problem.at(@line, "a whole number from {low} to {high}")
}

// Returns the first group that has this code.
pub fn Record.find(self, code: Int) -> Group? { @groups.first_where(group => group.code == code) }

pub fn Record.required(self, code: Int) -> Group {
  @find(code) else fail Problem.at(@line, "a group {code} in this {@kind}")
}

// The format leaves a group out when it has its default value.
pub fn Record.number(self, code: Int, default: F64) -> F64 {
  if @find(code) is some(group) { group.number() } else { default }
}

// Reads a 16-bit group of flags, which some programs write with a sign and some without.
pub fn Record.has_flag(self, code: Int, flag: Int) -> Bool {
  @find(code) is some(group) and (group.integer(-32768, 65535) & flag) != 0
}
