// Tests the library as a C++ program sees it.
#include "planflat.hpp"

#include <algorithm>
#include <chrono>
#include <cstdlib>
#include <future>
#include <iostream>

#define EXPECT(condition)                                               \
  do {                                                                  \
    if (!(condition)) {                                                 \
      std::cerr << "line " << __LINE__ << ": failed: " #condition "\n"; \
      std::exit(1);                                                     \
    }                                                                   \
  } while (false)

namespace {

// These samples have spaces where a file has line breaks.
std::string lines(std::string text) {
  std::replace(text.begin(), text.end(), ' ', '\n');
  return text;
}

std::string drawing(const std::string &blocks, const std::string &model) {
  return lines("0 SECTION 2 BLOCKS " + blocks + "0 ENDSEC " +
               "0 SECTION 2 ENTITIES " + model + "0 ENDSEC 0 EOF ");
}

std::string block(const std::string &name, const std::string &entities) {
  return "0 BLOCK 2 " + name + " " + entities + "0 ENDBLK ";
}

std::string insert(const std::string &name, const std::string &groups = "") {
  return "0 INSERT 2 " + name + " 10 1 20 0 " + groups;
}

const std::string line = "0 LINE 10 0 20 0 11 2 21 3 ";
const std::string park =
    drawing(block("Oak", line + "0 HATCH "), insert("Oak", "8 Bäume 41 -1 ") + line);

template <typename Error>
Error thrown(const std::vector<std::string_view> &drawings, const planflat::Options &options = {}) {
  try {
    planflat::flatten(drawings, options);
  } catch (const Error &error) {
    return error;
  }
  std::cerr << "failed: nothing was thrown\n";
  std::exit(1);
}

void writes_the_chosen_layers() {
  planflat::Options options;
  options.layers = {"BÄUME"};
  planflat::Flat flat = planflat::flatten({park}, options);
  std::string entities = flat.dxf.substr(flat.dxf.find("ENTITIES"));
  EXPECT(entities ==
         lines("ENTITIES 0 LINE 8 B\\U+00E4ume 62 7 10 1 20 0 11 -1 21 3 0 ENDSEC 0 EOF "));
  EXPECT(flat.layers.size() == 2 && !flat.layers[0].is_chosen && flat.layers[0].shape_count == 1);
  EXPECT(flat.layers[1].name == "Bäume" && flat.layers[1].is_chosen && flat.layers[1].color == 7);
  EXPECT(flat.omissions.size() == 1 && flat.omissions[0].kind == "HATCH");
  EXPECT(flat.omissions[0].reason == planflat_Reason_unsupported && flat.omissions[0].count == 1);
}

void converts_units() {
  auto in_unit = [](const std::string &number) {
    return lines("0 SECTION 2 HEADER 9 $INSUNITS 70 " + number + " 0 ENDSEC ") + park;
  };
  planflat::Flat flat = planflat::flatten({in_unit("1"), in_unit("2")});
  EXPECT(flat.unit == planflat_Unit_inches && flat.sources.size() == 2);
  EXPECT(flat.sources[1].unit == planflat_Unit_feet && flat.sources[1].scale == 12);
  EXPECT(!flat.unit_used_instead);

  planflat::Options options;
  options.unit = planflat_Unit_feet;
  options.scale = 500;
  flat = planflat::flatten({in_unit("1"), in_unit("2")}, options);
  EXPECT(flat.unit == planflat_Unit_millimeters && flat.unit_used_instead == planflat_Unit_inches);
}

void cuts_a_site() {
  planflat::Options options;
  options.window = planflat::Window{0, 0, 4, 1.5};
  options.scale = 500;
  options.unit = planflat_Unit_meters;
  options.frame = "Edge";
  planflat::Flat flat = planflat::flatten({park}, options);
  EXPECT(flat.unit == planflat_Unit_millimeters && flat.layers.size() == 2);
  EXPECT(flat.layers[0].shape_count == 1 && flat.layers[0].trimmed == 1);
  EXPECT(flat.layers[0].whole == 0 && flat.layers[0].outside == 0);
  EXPECT(flat.dxf.find(lines("LINE 8 0 62 7 10 0 20 0 11 2 21 3 ")) != std::string::npos);
  EXPECT(flat.dxf.find(lines("VERTEX 8 Edge 62 7 10 8 20 3 ")) != std::string::npos);

  options.frame = "bäume";
  EXPECT(thrown<planflat::Refusal>({park}, options).problem == planflat_Problem_bad_frame_layer);
}

void cuts_stretched_curves() {
  std::string tree = drawing(block("Tree", "0 CIRCLE 10 0 20 0 40 2 "), insert("Tree", "41 2 "));
  EXPECT(planflat::flatten({tree}).omissions.at(0).reason == planflat_Reason_distorted);

  planflat::Options options;
  options.tolerance = 0.01;
  planflat::Flat flat = planflat::flatten({tree}, options);
  EXPECT(flat.omissions.empty() && flat.layers[0].shape_count == 1);
  EXPECT(flat.dxf.find(lines("70 1 0 VERTEX 8 0 62 7 10 5 20 0 ")) != std::string::npos);

  options.tolerance = 0;
  EXPECT(thrown<planflat::Refusal>({tree}, options).problem == planflat_Problem_bad_tolerance);
}

void reports_what_the_plan_drops() {
  std::string clips = lines("0 SECTION 2 OBJECTS 0 SPATIAL_FILTER 0 SPATIAL_FILTER 0 ENDSEC ");
  std::string model = line + "420 255 " + line + "60 1 ";
  planflat::Flat flat = planflat::flatten({clips + drawing("", model)});
  EXPECT(flat.sources[0].true_colors == 1 && flat.sources[0].clips == 2);
  EXPECT(flat.omissions[0].kind == "LINE" && flat.omissions[0].reason == planflat_Reason_invisible);
}

void has_the_default_limits_in_the_readme() {
  planflat::Options options;
  EXPECT(options.max_pieces == 2000000 && options.max_bytes == 1000000000);
}

void takes_the_largest_limits() {
  planflat::Options options;
  options.max_pieces = options.max_bytes = INT64_MAX;
  EXPECT(planflat::flatten({park}, options).dxf == planflat::flatten({park}).dxf);
}

void takes_empty_arguments() {
  planflat::Options none_chosen;
  none_chosen.layers.emplace();
  EXPECT(planflat::flatten({park}, none_chosen).dxf == planflat::flatten({}).dxf);
  EXPECT(thrown<planflat::Refusal>({std::string_view()}).problem == planflat_Problem_truncated);
}

void throws_refusals() {
  auto circular = thrown<planflat::Refusal>({park, drawing(block("A", insert("A")), insert("A"))});
  EXPECT(circular.problem == planflat_Problem_circular_blocks && circular.drawing == 1u);
  EXPECT(std::string(circular.what()) == "these blocks contain themselves: A");

  planflat::Options options;
  options.max_pieces = 3;
  EXPECT(thrown<planflat::Refusal>({park}, options).problem == planflat_Problem_too_many_pieces);

  options = {};
  options.max_bytes = 100;
  auto large = thrown<planflat::Refusal>({park}, options);
  EXPECT(large.problem == planflat_Problem_too_many_bytes && !large.drawing);
}

void survives_bad_options() {
  planflat::Options negative, garbled;
  negative.max_pieces = -1;
  garbled.layers = {"\xff"};
  thrown<std::logic_error>({park}, negative);
  thrown<std::logic_error>({park}, garbled);
  EXPECT(planflat::flatten({park}).layers.size() == 2);
}

void runs_on_several_threads() {
  std::string forest = drawing(block("Oak", line), insert("Oak", "70 100 71 100 44 5 45 5 "));
  auto flatten = [&] { return planflat::flatten({forest}).dxf; };
  std::vector<std::future<std::string>> results;
  for (int i = 0; i < 4; i++) results.push_back(std::async(std::launch::async, flatten));
  std::string expected = flatten();
  for (auto &result : results) EXPECT(result.get() == expected);
}

void expands_deep_nesting() {
  const int depth = 100000;
  std::string blocks;
  for (int i = 0; i < depth; i++) blocks += block(std::to_string(i), insert(std::to_string(i + 1)));
  blocks += block(std::to_string(depth), line);
  std::string dxf = planflat::flatten({drawing(blocks, insert("0", "8 Deep "))}).dxf;
  EXPECT(dxf.find(lines("LINE 8 Deep 62 7 10 100001 20 0 ")) != std::string::npos);
}

// Joins many copies of a text, with each # in it replaced by the copy's number.
std::string many(const std::string &text) {
  std::string all;
  for (int i = 0; i < 300000; i++) {
    for (char c : text) all += c == '#' ? std::to_string(i) : std::string(1, c);
  }
  return all;
}

// Each of these takes about a second, and would take minutes if the work were quadratic.
void keeps_up_with_hostile_drawings() {
  const std::string drawings[] = {
      drawing("", line + "8 a" + many("\u0301") + many("\u0316") + " "),  // Accents out of order.
      drawing("", line + "8 " + many("\\U+00E4") + " "),
      drawing("", line + "30 0." + many("1234567890") + " "),
      drawing("", many(line + "8 Layer# ")),
      drawing("", many("0 KIND# ")),
      drawing("", "0 LWPOLYLINE " + many("10 # 20 0 42 1 ")),
      drawing("", "0 POLYLINE " + many("0 VERTEX 10 # 20 0 ") + "0 SEQEND "),
      drawing(block("Wide", many(insert("B#"))) + many(block("B#", "")), insert("Wide")),
  };
  for (const std::string &hostile : drawings) {
    auto start = std::chrono::steady_clock::now();
    planflat::flatten({hostile});
    EXPECT(std::chrono::steady_clock::now() - start < std::chrono::seconds(30));
  }
}

void refuses_a_long_circle() {
  const int length = 100000;
  std::string blocks;
  for (int i = 0; i < length; i++) {
    blocks += block(std::to_string(i), insert(std::to_string((i + 1) % length)));
  }
  auto refusal = thrown<planflat::Refusal>({drawing(blocks, "")});
  EXPECT(refusal.problem == planflat_Problem_circular_blocks);
}

}  // namespace

int main() {
  writes_the_chosen_layers();
  converts_units();
  cuts_a_site();
  cuts_stretched_curves();
  reports_what_the_plan_drops();
  has_the_default_limits_in_the_readme();
  takes_the_largest_limits();
  takes_empty_arguments();
  throws_refusals();
  survives_bad_options();
  runs_on_several_threads();
  expands_deep_nesting();
  keeps_up_with_hostile_drawings();
  refuses_a_long_circle();
}
