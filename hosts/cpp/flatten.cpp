// A small caller. It prints the flat drawing to standard output, and the report to standard error.
#include <charconv>
#include <cstdlib>
#include <fstream>
#include <iostream>
#include <sstream>

#include "planflat.hpp"

namespace {

const char usage[] =
    "usage: flatten [--layer NAME]... [--max-pieces N] [--unit mm|cm|m|in|ft] [--scale N]\n"
    "               [--window X,Y,WIDTH,HEIGHT[,ANGLE]] [--frame LAYER] [--tolerance LENGTH]\n"
    "               DRAWING.dxf... > PLAN.dxf\n";

struct Command {
  std::vector<std::string> paths;
  planflat::Options options;
};

bool parse_limit(std::string_view text, int64_t &limit) {
  auto [end, error] = std::from_chars(text.data(), text.data() + text.size(), limit);
  return error == std::errc() && end == text.data() + text.size() && limit >= 0;
}

// Throws the complaint unless all of the text is a number. The library checks its range.
double parse_number(const std::string &text, const char *complaint) {
  char *end;
  double number = std::strtod(text.c_str(), &end);
  if (text.empty() || *end != '\0') throw std::runtime_error(complaint);
  return number;
}

planflat::Window parse_window(const std::string &text) {
  const char *complaint = "the window has to be X,Y,WIDTH,HEIGHT or X,Y,WIDTH,HEIGHT,ANGLE";
  std::vector<double> numbers;
  std::istringstream fields(text + ",");
  for (std::string field; std::getline(fields, field, ',');) {
    numbers.push_back(parse_number(field, complaint));
  }
  if (numbers.size() == 4) numbers.push_back(0);
  if (numbers.size() != 5) throw std::runtime_error(complaint);
  return {numbers[0], numbers[1], numbers[2], numbers[3], numbers[4]};
}

planflat_Unit parse_unit(std::string_view text) {
  if (text == "mm") return planflat_Unit_millimeters;
  if (text == "cm") return planflat_Unit_centimeters;
  if (text == "m") return planflat_Unit_meters;
  if (text == "in") return planflat_Unit_inches;
  if (text == "ft") return planflat_Unit_feet;
  throw std::runtime_error("the unit has to be mm, cm, m, in or ft");
}

// Returns nothing if the usage should be shown, and throws for a setting that can't be read.
std::optional<Command> parse_command(int count, char **arguments) {
  Command command;
  for (int i = 1; i < count; i++) {
    std::string argument = arguments[i];
    if (argument == "--layer" && i + 1 < count) {
      if (!command.options.layers) command.options.layers.emplace();
      command.options.layers->push_back(arguments[++i]);
    } else if (argument == "--max-pieces" && i + 1 < count) {
      if (!parse_limit(arguments[++i], command.options.max_pieces)) return std::nullopt;
    } else if (argument == "--unit" && i + 1 < count) {
      command.options.unit = parse_unit(arguments[++i]);
    } else if (argument == "--scale" && i + 1 < count) {
      command.options.scale = parse_number(arguments[++i], "the scale has to be N, for 1:N");
    } else if (argument == "--window" && i + 1 < count) {
      command.options.window = parse_window(arguments[++i]);
    } else if (argument == "--frame" && i + 1 < count) {
      command.options.frame = arguments[++i];
    } else if (argument == "--tolerance" && i + 1 < count) {
      command.options.tolerance = parse_number(arguments[++i], "the tolerance has to be a number");
    } else if (argument[0] == '-') {
      return std::nullopt;
    } else {
      command.paths.push_back(argument);
    }
  }
  if (command.paths.empty()) return std::nullopt;
  return command;
}

std::string read_file(const std::string &path) {
  std::ifstream file(path, std::ios::binary);
  std::string contents;
  char buffer[65536];
  while (file.read(buffer, sizeof buffer) || file.gcount() > 0) {
    contents.append(buffer, file.gcount());
  }
  if (!file.eof()) throw std::runtime_error("can't read " + path);
  return contents;
}

const char *explain(planflat_Reason reason) {
  switch (reason) {
    case planflat_Reason_unsupported: return "unsupported";
    case planflat_Reason_distorted: return "its curves are stretched or tilted";
    case planflat_Reason_empty: return "fewer than two vertices";
    case planflat_Reason_invisible: return "invisible";
    case planflat_Reason_paper_space: return "in paper space";
    case planflat_Reason_external: return "refers to another file";
  }
  throw std::logic_error("the library gave a reason that this program doesn't know");
}

void print_report(const planflat::Flat &flat, const Command &command) {
  if (flat.unit_used_instead) {
    std::cerr << "unit not used: " << planflat::unit_name(command.options.unit)
              << ", since the drawings are in " << planflat::unit_name(*flat.unit_used_instead)
              << "\n";
  }
  const char *unit = command.options.scale ? "the drawings' combined unit" : "the plan's unit";
  for (size_t i = 0; i < command.paths.size(); i++) {
    const planflat::Source &source = flat.sources[i];
    auto note = [&]() -> std::ostream & { return std::cerr << command.paths[i] << ": "; };
    if (source.scale != 1) note() << "scaled by " << source.scale << " to " << unit << "\n";
    if (source.true_colors > 0) note() << source.true_colors << " RGB colors not kept\n";
    if (source.clips > 0) note() << source.clips << " clipping boundaries not applied\n";
  }
  for (const planflat::Layer &layer : flat.layers) {
    std::cerr << (layer.is_chosen ? "written: " : "not chosen: ") << layer.whole + layer.trimmed
              << " on layer " << planflat::printable(layer.name);
    if (command.options.window) {
      std::cerr << " (" << layer.whole << " whole, " << layer.trimmed << " trimmed, "
                << layer.outside << " outside)";
    }
    std::cerr << "\n";
  }
  for (const planflat::Omission &omission : flat.omissions) {
    std::cerr << "left out: " << omission.count << " " << planflat::printable(omission.kind)
              << " (" << explain(omission.reason) << ")\n";
  }
}

void run(const Command &command) {
  std::vector<std::string> files;
  for (const std::string &path : command.paths) files.push_back(read_file(path));

  std::vector<std::string_view> drawings(files.begin(), files.end());
  planflat::Flat flat = planflat::flatten(drawings, command.options);
  if (!(std::cout << flat.dxf << std::flush)) throw std::runtime_error("can't write the plan");
  print_report(flat, command);
}

}  // namespace

int main(int count, char **arguments) {
  std::optional<Command> command;
  try {
    command = parse_command(count, arguments);
    if (!command) {
      std::cerr << usage;
      return 2;
    }

    run(*command);
    return 0;
  } catch (const planflat::Refusal &refusal) {
    std::cerr << (refusal.drawing ? command->paths[*refusal.drawing] : "flatten") << ": "
              << refusal.what() << "\n";
  } catch (const std::exception &error) {
    std::cerr << "flatten: " << error.what() << "\n";
  }
  return 1;
}
