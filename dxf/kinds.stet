// The kinds of entity that are supported. This is the only list of them. The reader checks the
// records of any kind that has a row here, and read_entity won't compile until it builds that kind.

// How many points (group 10) a record may have.
pub type Points = at_most(Int) | as_many_as_stated | any_number

pub table Supported | kind: Str    | points: Points {
  line              | "LINE"       | :at_most(1)
  circle            | "CIRCLE"     | :at_most(1)
  arc               | "ARC"        | :at_most(1)
  light_polyline    | "LWPOLYLINE" | :as_many_as_stated
  heavy_polyline    | "POLYLINE"   | :at_most(1)
  insert            | "INSERT"     | :at_most(1)
}

// Takes the format's name for a kind of record.
pub fn Supported.named(kind: Str) -> Supported? {
  Supported.all.first_where(each => each.kind == kind)
}
