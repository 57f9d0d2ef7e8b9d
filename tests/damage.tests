// Gives the library damaged drawings. It may refuse one, but it mustn't panic, and whatever it
// writes has to be safe to cut.

import random { Rng }
import /geometry/window { Window }
import /planflat { Flat, Options, Refusal, flatten }
import ./sketches { dxf_for, pick, random_sketch }
import ./written { written_records, written_shapes }

const street: [u8] = embed "../examples/street.dxf"

const codes = "0 2 8 9 10 20 30 38 40 41 42 44 50 51 60 62 67 70 71 102 210 230 420 999"

// Each list holds values that mean something in the same places, so that damage gets past the
// first check.
const kinds =
  "SECTION ENDSEC BLOCK ENDBLK LAYER LINE ARC CIRCLE LWPOLYLINE POLYLINE VERTEX SEQEND INSERT EOF"

const names =
  `B0 B1 b2 Survey *Model_Space ENTITIES BLOCKS 0 {A } \U+000A0\U+000ALINE \U+0020A \U+D83C \U+12 ä`

const numbers = "0 -0 1 -1 4 8 16 255 256 257 360 -1e-20 32767 65535 1e-320 1e-200 1e17 1e200 1.7e308 -1.7e308 nan 9223372036854775807 -9223372036854775808"

type Lines = List<List<u8>>

fn any_word(edit rng: Rng, words: Str) -> List<u8> {
  all = words.words().list()
  copy all[rng.below(all.size)].bytes
}

fn value_for(edit rng: Rng, code: [u8]) -> List<u8> {
  any_word(edit rng, match code.trim().to_int() else 0 {
    0 => kinds
    1..=9 | 102 => names
    else => numbers
  })
}

// Most edits keep codes and values in step, since a file that's out of step is refused at once.
fn damage(edit rng: Rng, edit lines: Lines) {
  at = rng.below(lines.size / 2) * 2
  end = min(at + 2 * pick(edit rng, [1, 1, 5, 20]), lines.size - 2)
  match rng.below(12) {
    0 => lines.remove_range(min(at, end), end)
    1 => {
      to = rng.below(lines.size / 2) * 2
      lines = lines[..to] + lines[min(at, end)..end] + lines[to..]
    }
    2 => lines[at] = any_word(edit rng, codes)
    3 => {
      code = any_word(edit rng, codes)
      lines.insert(at, value_for(edit rng, code))
      lines.insert(at, code)
    }
    4 => {
      edit line = lines[at + rng.below(2)]
      line.insert(rng.below(line.size + 1), u8(rng.below(256)))
    }
    5 | 6 => {
      // This is what makes blocks circular, missing or defined twice.
      named = lines[at..].chunks(2).list().find_where(pair => pair[0] == "2") else return
      lines[at + named * 2 + 1] = any_word(edit rng, names)
    }
    else => lines[at + 1] = value_for(edit rng, lines[at])
  }
}

fn damaged_file(edit rng: Rng) -> List<u8> {
  whole: List<u8> = if rng.below(8) == 0 { street } else { dxf_for(random_sketch(edit rng)).bytes }
  var lines: Lines = whole.trim_end().split('\n').map(line => copy line)
  for _ in 0..=rng.below(4) { damage(edit rng, edit lines) }
  var file = lines.join(['\n'])
  if rng.below(30) == 0 { file.truncate(rng.below(file.size)) }
  file
}

const limits = Options { max_pieces: 2000, max_bytes: 100_000 }

fn check_plan(flat: Flat) {
  expect flat.dxf.bytes.all(byte => byte is ' '..='~' | '\n')
  records = written_records(flat.dxf)
  layers = records.filter(record => record.kind == "LAYER").map(record => record.text("2"))
  shapes = written_shapes(flat.dxf)
  expect shapes.size == flat.report.layers.sum(layer => layer.shape_count)
  expect shapes.all(shape => layers.has(shape.text("8")))

  // The reader refuses any number that isn't finite, so this checks those too.
  again = flatten([flat.dxf.bytes], limits)
  expect again.dxf == flat.dxf and again.report.omissions.is_empty()
}

test "a damaged drawing is refused, or makes a plan that's whole" (seed: u32) {
  var rng = random.new(seed)
  for _ in 0..20 {
    file = damaged_file(edit rng)
    flat = flatten([street, file], limits) catch refusal {
      expect refusal.drawing == if refusal.problem is :too_many_bytes(_) { none } else { 1 }
      if refusal.problem is :malformed(found) { expect 1 <= found.line <= file.split('\n').count() }
      continue
    }

    check_plan(flat)
  }
}

test "with a tolerance, it's refused, or makes a whole plan with nothing distorted" (seed: u32) {
  var rng = random.new(seed)
  for _ in 0..20 {
    tolerance = pick(edit rng, [0.1, 0.1, 5e-324, 1e-9, 1e17, 1e308])
    flat = flatten([damaged_file(edit rng)], Options { ..limits, tolerance }) catch _ { continue }
    check_plan(flat)
    expect flat.report.omissions.all(omission => omission.reason is not :distorted)
  }
}

test "a site in a damaged drawing is refused, or has no line end or vertex outside it" (seed: u32) {
  var rng = random.new(seed)
  for _ in 0..20 {
    size = pick(edit rng, [20.0, 20.0, 1e-300, 1e17, 1e308])
    degrees = pick(edit rng, [0.0, 33.0, 1e200])
    window = Window { x: -size / 2.0, y: -size / 2.0, width: size, height: size, degrees }
    flat = flatten([damaged_file(edit rng)], Options { ..limits, window }) catch _ { continue }
    expect flatten([flat.dxf.bytes], Options {}).dxf == flat.dxf

    for (x, y) in written_shapes(flat.dxf).flat_map(shape => shape.path()) {
      expect [x, y].all(length => -1e-6 <= length / size <= 1.0 + 1e-6)
    }
  }
}

test "the damage reaches every stage, and often leaves a drawing that's accepted" {
  var rng = random.new(1), accepted = 0, problems = Set<Text>()
  for _ in 0..2000 {
    _ = flatten([damaged_file(edit rng)], limits) catch refusal {
      problems.add(match refusal.problem {
        :truncated | :malformed(_) | :not_text | :joined_drawings => "reading"
        :missing_block(_) => "missing"
        :ambiguous_block(_) => "ambiguous"
        :circular_blocks(_) => "circular"
        :too_many_pieces(_) => "pieces"
        :out_of_range => "range"
        :too_many_bytes(_) | :unknown_layer(_) => continue
        :bad_scale
          | :scale_without_unit
          | :bad_window
          | :frame_without_window
          | :bad_frame_layer(_)
          | :bad_tolerance => panic("no setting was given")
      })

      continue
    }

    accepted += 1
  }

  expect problems.keys().sorted()
    == ["ambiguous", "circular", "missing", "pieces", "range", "reading"]
  expect accepted > 500
}
