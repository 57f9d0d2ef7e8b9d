// Damages drawings in ways that leave every code and value in step. Such a file may be refused, but
// if it isn't, its plan has to be the one that the whole drawing makes.

import random { Rng }
import /planflat { Options, flatten }
import ./sketches { dxf_for, pick, random_sketch }

// Each is a code and its value, with their line breaks.
type Groups = List<Text>

fn random_groups(edit rng: Rng) -> Groups {
  dxf_for(random_sketch(edit rng)).lines().chunks(2).map(pair => "{pair[0]}\n{pair[1]}\n")
}

fn plan_of(groups: [Text]) -> Text { flatten([groups.join("").bytes], Options {}).dxf }

fn loses_nothing(damaged: [Text], whole_plan: Str) -> Bool {
  plan = plan_of(damaged) catch _ { return true }
  plan == whole_plan
}

test "nothing is lost when a section is misspelled, or runs on from the one before" (seed: u32) {
  var rng = random.new(seed)
  groups = random_groups(edit rng)
  plan = plan_of(groups)
  for at, group in groups {
    if group != "0\nSECTION\n" { continue }

    name = groups[at + 1]
    cut = 2 + rng.below(name.size - 3)
    for misspelled in [name.lower_ascii(), name[..cut] + name[cut + 1..]] {
      expect loses_nothing(groups[..=at] + [misspelled] + groups[at + 2..], plan)
    }

    if at > 0 {
      expect loses_nothing(groups[..at - 1] + groups[at + 2..], plan)
    }
  }
}

test "nothing is lost with a record's kind, or with a polyline's vertex" (seed: u32) {
  var rng = random.new(seed), kind = ""
  groups = random_groups(edit rng)
  plan = plan_of(groups)
  for at in (try groups.find("2\nBLOCKS\n"))..groups.size {
    if groups[at].strip_prefix("0\n") is some(next_kind) {
      // An unsupported shape may have any groups, so there's no telling what has run on from one.
      if kind is not "HATCH" | "SPLINE" {
        expect loses_nothing(groups[..at] + groups[at + 1..], plan)
      }

      kind = next_kind.trim()
    } else if kind == "LWPOLYLINE" and groups[at].starts_with("10\n") {
      for lost in 1..=3 {
        expect loses_nothing(groups[..at] + groups[at + lost..], plan)
      }
    }
  }
}

// An application's list, whose groups would change the plan if they were read.
fn random_list(edit rng: Rng) -> Text {
  var list = "102\n\{MINE\n"
  for _ in 0..rng.below(4) {
    list += if rng.below(4) == 0 {
      random_list(edit rng)
    } else {
      "{pick(edit rng, [2, 8, 10, 42, 60, 62, 70, 102])}\n1\n"
    }
  }

  list + "102\n}\n"
}

test "lists change nothing wherever they are, and one that's left open loses nothing" (seed: u32) {
  var rng = random.new(seed), groups = random_groups(edit rng)
  plan = plan_of(groups)
  for _ in 0..50 {
    groups.insert(1 + rng.below(groups.size - 1), random_list(edit rng))
  }

  expect plan_of(groups) == plan

  for _ in 0..20 {
    at = 1 + rng.below(groups.size - 1)
    expect loses_nothing(groups[..at] + ["102\n\{OPEN\n"] + groups[at..], plan)
  }
}

// What an editor, a transfer or a tool that joins files may leave after a drawing.
fn random_filler(edit rng: Rng) -> Text {
  bits: List<Text> = ["\n", "\r\n", "  ", "\u{1a}", "\u{0}", "saved on Tuesday", "999\nnext\n"]
  var filler = ""
  for _ in 0..rng.below(4) { filler += pick(edit rng, bits) }
  filler
}

// A drawing as one program or another would write it.
fn in_any_style(edit rng: Rng, groups: [Text]) -> Text {
  opening = pick<Text>(edit rng, ["", "", "\u{feff}", "999\nmade by hand\n"])
  padding = pick<Text>(edit rng, ["", "  "])
  text = opening + groups.map(group => padding + group).join("")
  if rng.below(2) == 0 { text } else { text.replace("\n", "\r\n") }
}

test "no drawing is lost or rescaled by joining it to another, however that's done" (seed: u32) {
  var rng = random.new(seed)
  (groups, others) = (random_groups(edit rng), random_groups(edit rng))
  (first, second) = (in_any_style(edit rng, groups), in_any_style(edit rng, others))
  both = flatten([first.bytes, second.bytes], Options {}).dxf

  // The first may have lost its last line break, or its whole EOF record.
  without_eof = in_any_style(edit rng, groups[..groups.size - 1])
  for opening in [first, copy first.trim_end(), without_eof] {
    expect loses_nothing([opening, second], both)
    expect loses_nothing([opening, random_filler(edit rng), second], both)
  }

  // The second may have only its shapes.
  bare = in_any_style(edit rng, ["0\nSECTION\n", "2\nENTITIES\n", "0\nTEXT\n", "0\nENDSEC\n"])
  expect plan_of([first, random_filler(edit rng), bare, "0\nEOF\n"]) fails
  expect plan_of([first, random_filler(edit rng)]) == plan_of(groups)
}
