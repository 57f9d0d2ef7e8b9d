// Calls the library on drawings that are written as text, and sums up its report.

import /planflat { Flat, Options, flatten }

pub fn flatten_all(files: [Text], options: Options = Options {}) -> Flat {
  flatten(files.map(file => file.bytes), options)
}

pub fn flatten_one(file: [u8], options: Options = Options {}) -> Flat { flatten([file], options) }

// Lists each layer's name, and how many of its shapes are whole, trimmed and outside.
pub fn counts_in(flat: Flat) -> List<Text> {
  flat.report.layers.map(layer => "{layer.name} {layer.whole} {layer.trimmed} {layer.outside}")
}

pub fn omissions_in(flat: Flat) -> List<Text> {
  flat.report.omissions.map(omission => "{omission.count} {omission.kind} {omission.reason.name}")
}
