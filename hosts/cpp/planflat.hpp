// The library in C++17's own types. It keeps no state, and frees all that a call allocates.
#pragma once

#include <algorithm>
#include <cstdint>
#include <new>
#include <optional>
#include <stdexcept>
#include <string>
#include <string_view>
#include <vector>

#include "planflat.h"

namespace planflat {

// planflat.h says what each field of these means.
struct Window {
  double x, y, width, height;
  double degrees = 0;
};

struct Options {
  // In UTF-8. Leave this unset to write them all. To write none, call emplace(), as {} unsets it.
  std::optional<std::vector<std::string>> layers;
  int64_t max_pieces = planflat_default_max_pieces;
  int64_t max_bytes = planflat_default_max_bytes;
  planflat_Unit unit = planflat_Unit_unstated;
  std::optional<double> scale;
  std::optional<Window> window;
  std::optional<std::string> frame;  // In UTF-8.
  std::optional<double> tolerance;
};

struct Source {
  planflat_Unit unit;
  double scale;
  int64_t true_colors;
  int64_t clips;
};

struct Layer {
  std::string name;
  int64_t color;
  bool is_chosen;
  int64_t shape_count;
  int64_t whole, trimmed, outside;
};

struct Omission {
  std::string kind;
  planflat_Reason reason;
  int64_t count;
};

struct Flat {
  std::string dxf;
  planflat_Unit unit;
  std::vector<Source> sources;
  std::vector<Layer> layers;
  std::vector<Omission> omissions;
  std::optional<planflat_Unit> unit_used_instead;
};

struct Refusal : std::runtime_error {
  Refusal(const std::string &message, int problem, std::optional<size_t> drawing)
      : std::runtime_error(message), problem(problem), drawing(drawing) {}

  int problem;                    // One of the constants that begin with planflat_Problem_.
  std::optional<size_t> drawing;  // The position of the drawing that was being read, if one was.
};

namespace detail {

// Owns whatever the library allocates during one call. It has to be hidden, as planflat_Heap is.
struct __attribute__((visibility("hidden"))) Heap {
  planflat_Heap heap{};

  Heap() = default;
  Heap(const Heap &) = delete;
  Heap &operator=(const Heap &) = delete;
  ~Heap() { planflat_free_heap(&heap); }
};

inline void check(planflat_TryStatus status) {
  if (status == planflat_OUT_OF_MEMORY) throw std::bad_alloc();
  if (status != planflat_RETURNED) throw std::logic_error(planflat_stopped());
}

// Nothing in the library can be larger than 2^56, so a higher limit means the same as that one.
inline int64_t to_size(int64_t limit) { return std::min(limit, int64_t{1} << 56); }

inline std::string copy(const planflat_Text &text) { return {text.data, text.size}; }

inline Flat copy(const planflat_Flat &given) {
  const planflat_Report &report = given.report;
  Flat flat;
  flat.dxf = copy(given.dxf);
  flat.unit = report.unit;
  if (report.unit_used_instead.is_some) flat.unit_used_instead = report.unit_used_instead.value;
  for (size_t i = 0; i < report.sources.size; i++) {
    const planflat_Source &source = report.sources.data[i];
    const planflat_Ignored &ignored = source.ignored;
    flat.sources.push_back({source.unit, source.scale, ignored.true_colors, ignored.clips});
  }
  for (size_t i = 0; i < report.layers.size; i++) {
    const planflat_PlanLayer &layer = report.layers.data[i];
    flat.layers.push_back({copy(layer.name), layer.color, layer.is_chosen, layer.shape_count,
                           layer.whole, layer.trimmed, layer.outside});
  }
  for (size_t i = 0; i < report.omissions.size; i++) {
    const planflat_Omission &omission = report.omissions.data[i];
    flat.omissions.push_back({copy(omission.kind), omission.reason, omission.count});
  }
  return flat;
}

inline Refusal copy(Heap &memory, const planflat_Refusal &given) {
  planflat_Text message;
  check(planflat_try_describe(&memory.heap, &given.problem, &message));
  std::optional<size_t> drawing;
  if (given.drawing.is_some) drawing = given.drawing.value;
  return Refusal(copy(message), given.problem.kind, drawing);
}

}  // namespace detail

// Flattens the contents of some DXF files into one. Throws Refusal for drawings or settings that it
// won't take, std::bad_alloc if memory runs out, and std::logic_error for a negative limit or a
// layer's name that isn't UTF-8.
inline Flat flatten(const std::vector<std::string_view> &drawings, const Options &options = {}) {
  std::vector<planflat_Bytes> files;
  for (std::string_view drawing : drawings) {
    files.push_back({reinterpret_cast<const uint8_t *>(drawing.data()), drawing.size()});
  }

  planflat_Options settings{};
  settings.layers.kind = planflat_Choice_all;
  settings.max_pieces = detail::to_size(options.max_pieces);
  settings.max_bytes = detail::to_size(options.max_bytes);
  settings.unit = options.unit;
  if (options.scale) settings.scale = {true, *options.scale};
  if (options.window) {
    const Window &window = *options.window;
    settings.window = {true, {window.x, window.y, window.width, window.height, window.degrees}};
  }
  if (options.frame) settings.frame = {true, {options.frame->data(), options.frame->size(), 0}};
  if (options.tolerance) settings.tolerance = {true, *options.tolerance};

  std::vector<planflat_Text> names;
  if (options.layers) {
    for (const std::string &name : *options.layers) names.push_back({name.data(), name.size(), 0});
    settings.layers.kind = planflat_Choice_only;
    settings.layers.only = {names.data(), names.size(), 0};
  }

  detail::Heap memory;
  planflat_BytesSlice slice = {files.data(), files.size()};
  planflat_FlatOrRefusal result;
  detail::check(planflat_try_flatten(&memory.heap, slice, &settings, &result));
  if (result.kind == planflat_FlatOrRefusal_failed) throw detail::copy(memory, result.failed);
  return detail::copy(result.ok);
}

// A drawing can put any characters in a layer's name or an omission's kind, so pass those through
// this before you show them. A Refusal's message is safe already.
inline std::string printable(std::string_view text) {
  detail::Heap memory;
  planflat_Text result;
  detail::check(planflat_try_printable(&memory.heap, {text.data(), text.size()}, &result));
  return detail::copy(result);
}

inline std::string unit_name(planflat_Unit unit) {
  detail::Heap memory;
  planflat_Text result;
  detail::check(planflat_try_unit_name(&memory.heap, unit, &result));
  return detail::copy(result);
}

}  // namespace planflat
