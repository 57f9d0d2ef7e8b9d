#!/bin/sh
# Tests the small caller, whose path is the argument. It starts in the package's folder. Each
# function whose name begins with test_ is a test, and runs in an empty folder of its own.
set -eu
flatten=$(realpath "$1")
package=$PWD
street=$package/examples/street.dxf
work=$(mktemp -d)
trap 'rm -r "$work"' EXIT

# ---- Drawings. Each argument is a line of the file, so they come in pairs of a code and a value.

# These are the format's numbers for units.
no_unit=0 millimeters=4 meters=6 survey_feet=21

section() { printf '%s\n' 0 SECTION 2 "$@" 0 ENDSEC; }
header() { section HEADER 9 '$INSUNITS' 70 "$1"; }
block() { section BLOCKS 0 BLOCK 2 "$@" 0 ENDBLK; }

# Prints the model and the EOF record, which is a whole drawing or the end of one.
model() {
  section ENTITIES "$@"
  printf '%s\n' 0 EOF
}

# Prints a drawing, given its unit and then its model.
in_unit() {
  header "$1"
  shift
  model "$@"
}

grove() {
  in_unit $meters 0 LINE 8 Buildings 10 20 20 0 11 30 21 0 0 CIRCLE 8 Trees 10 5 20 5 40 1 \
    0 CIRCLE 8 Trees 10 10 20 5 40 1 0 CIRCLE 8 Trees 10 11 20 5 40 1 0 TEXT 10 50 20 50
}

stretched_tree() {
  block Tree 0 CIRCLE 62 0 10 0 20 0 40 2
  model 0 INSERT 2 Tree 8 Trees 62 3 10 10 20 20 41 2
}

# A million trees, of two pieces each, and then whatever is given.
forest() {
  block Tree 0 CIRCLE 10 0 20 0 40 2
  model 0 INSERT 2 Tree 10 0 20 0 50 17 70 1000 71 1000 44 5 45 5 "$@"
}

# ---- Running the caller, and checking what it printed

# Ends the test, and says which call it was checking.
fail() {
  printf 'after flatten %s\n%s\n' "$arguments" "$1" >&2
  exit 1
}

# Runs the caller, with its plan going to plan.dxf and its report to report.txt.
run() {
  arguments=$* status=0
  "$flatten" "$@" > plan.dxf 2> report.txt || status=$?
}

plan() {
  run "$@"
  test "$status" = 0 || fail "expected a plan, but got status $status and: $(cat report.txt)"
}

# Expects no plan. It takes the status and the message, and then the caller's arguments.
refuses() {
  wanted_status=$1 message=$2
  shift 2
  run "$@"
  test "$status" = "$wanted_status" || fail "expected status $wanted_status, but got $status"
  test ! -s plan.dxf || fail "expected no plan"
  reports "$message"
}

# Expects the report to be these lines.
reports() {
  printf '%s\n' "$@" | diff - report.txt >&2 || fail "expected the report that's marked < above"
}

# Expects the plan to have these groups in a row. Spaces stand for line breaks.
plan_has() { tr '\n' ' ' < plan.dxf | grep -qF " $1 " || fail "expected the plan to have: $1"; }

# Expects this many records of the kinds that match a pattern, as in `plan_counts ARC -gt 9`.
plan_counts() {
  count=$(grep -cxE "$1" plan.dxf || true)
  test "$count" "$2" "$3" || fail "expected the number of $1 to be $2 $3, but it's $count"
}

# ---- Files and layers

test_the_chosen_layers_are_written() {
  plan --layer buildings --layer trees "$street"
  plan_counts 'LINE|ARC|CIRCLE|POLYLINE|INSERT' -eq 10
  reports 'not chosen: 0 on layer 0' 'written: 4 on layer Buildings' 'written: 6 on layer Trees' \
    'not chosen: 1 on layer Roads' 'left out: 6 HATCH (unsupported)' \
    'left out: 1 TEXT (unsupported)'
}

test_each_reason_for_leaving_a_shape_out_is_put_in_words() {
  block Map 70 4 > hidden.dxf
  model 0 LWPOLYLINE 10 0 20 0 0 LINE 60 1 10 0 20 0 11 1 21 0 0 LINE 67 1 10 0 20 0 11 1 21 0 \
    0 INSERT 2 Map 10 0 20 0 70 2 71 3 >> hidden.dxf
  plan hidden.dxf
  reports 'written: 0 on layer 0' 'left out: 1 INSERT (refers to another file)' \
    'left out: 1 LINE (invisible)' 'left out: 1 LINE (in paper space)' \
    'left out: 1 LWPOLYLINE (fewer than two vertices)'
}

test_a_refusal_names_its_file() {
  head -n 100 "$street" > cut.dxf
  refuses 1 'cut.dxf: the file ends before its EOF record' "$street" cut.dxf
  cat "$street" "$street" > joined.dxf
  refuses 1 'joined.dxf: this has more than one drawing, so give each drawing as its own file' \
    joined.dxf
}

test_an_unknown_layer_is_refused() {
  refuses 1 'flatten: no drawing has a layer named Tres' --layer Tres "$street"
}

test_a_file_that_cannot_be_read_is_refused() {
  mkdir folder
  refuses 1 "flatten: can't read folder" folder
  refuses 1 "flatten: can't read missing.dxf" missing.dxf
}

test_a_wrong_command_gets_the_usage() {
  refuses 2 'usage: flatten [--layer NAME]... [--max-pieces N] [--unit mm|cm|m|in|ft] [--scale N]
               [--window X,Y,WIDTH,HEIGHT[,ANGLE]] [--frame LAYER] [--tolerance LENGTH]
               DRAWING.dxf... > PLAN.dxf' --layer
}

test_a_name_or_a_kind_cannot_add_a_line_to_the_report_or_erase_one() {
  model 0 LINE 8 'A\U+000Aleft out: 9' 10 0 20 0 11 1 21 1 0 "$(printf 'B\033[2J')" > names.dxf
  plan names.dxf
  reports 'written: 0 on layer 0' 'written: 1 on layer A�left out: 9' \
    'left out: 1 B�[2J (unsupported)'
  model 0 INSERT 2 'A\U+000D\U+0000B' 10 0 20 0 > block.dxf
  refuses 1 'block.dxf: block A��B is placed, but never defined' block.dxf
}

test_the_examples_in_the_readme_print_the_reports_that_it_shows() {
  arguments='as README.md shows'
  mkdir out
  ln -s "$flatten" out/flatten
  ln -s "$package/examples" examples
  sed -n '/^    out\/flatten /,/^$/p' "$package/README.md" > commands.sh
  sh -e commands.sh 2> report.txt || fail "expected plans, but got: $(cat report.txt)"
  reports "$(sed -nE 's/^    ([a-z][a-z ./]*: )/\1/p' "$package/README.md")"
}

# ---- Units and the scale

test_the_caller_can_give_a_unit() {
  model 0 LINE 10 0 20 0 11 10 21 0 > bare.dxf
  for unit in in=1 ft=2 mm=4 cm=5 m=6; do
    plan --unit "${unit%=*}" bare.dxf
    plan_has "\$INSUNITS 70 ${unit#*=}"
  done
  refuses 1 'flatten: the unit has to be mm, cm, m, in or ft' --unit km bare.dxf
}

test_a_scale_needs_a_unit_and_gives_millimeters() {
  model 0 LINE 10 0 20 0 11 10 21 0 > bare.dxf
  plan --unit m --scale 2.5 bare.dxf
  plan_has '$INSUNITS 70 4'
  plan_has '10 0 20 0 11 4000 21 0'
  refuses 1 'flatten: the scale needs a unit, and no drawing states one' --scale 200 bare.dxf
}

test_a_bad_scale_is_refused() {
  for scale in -500 0 nan 1e999; do
    refuses 1 'flatten: the scale has to be a finite number above zero' --scale "$scale" "$street"
  done
  for scale in '' 1:500 1/500 2,5; do
    refuses 1 'flatten: the scale has to be N, for 1:N' --scale "$scale" "$street"
  done
}

test_what_was_done_to_a_drawing_is_reported_under_its_name() {
  in_unit $meters 0 LINE 10 0 20 0 11 1 21 0 > a.dxf
  {
    header $millimeters
    section OBJECTS 0 SPATIAL_FILTER 0 SPATIAL_FILTER
    model 0 LINE 62 1 420 255 10 0 20 0 11 2000 21 0
  } > b.dxf
  plan a.dxf b.dxf
  plan_has '62 1 10 0 20 0 11 2 21 0'
  reports "b.dxf: scaled by 0.001 to the plan's unit" 'b.dxf: 1 RGB colors not kept' \
    'b.dxf: 2 clipping boundaries not applied' 'written: 2 on layer 0'
  plan --scale 500 a.dxf b.dxf
  plan_has '62 1 10 0 20 0 11 4 21 0'
  reports "b.dxf: scaled by 0.001 to the drawings' combined unit" 'b.dxf: 1 RGB colors not kept' \
    'b.dxf: 2 clipping boundaries not applied' 'written: 2 on layer 0'
}

test_an_overruled_unit_is_reported() {
  in_unit $millimeters 0 LINE 10 0 20 0 11 100 21 0 > stated.dxf
  in_unit $no_unit 0 LINE 10 0 20 0 11 100 21 0 > unstated.dxf
  in_unit $millimeters > empty.dxf
  in_unit $survey_feet > survey.dxf
  not_used='unit not used: meters, since the drawings are in millimeters'
  plan --unit m --scale 500 stated.dxf
  plan_has '11 0.2 21 0'
  reports "$not_used" 'written: 1 on layer 0'
  plan --unit m --scale 500 unstated.dxf empty.dxf
  plan_has '11 0.2 21 0'
  reports "$not_used" 'written: 1 on layer 0'
  plan --unit m stated.dxf
  reports "$not_used" 'written: 1 on layer 0'
  plan --unit mm --scale 500 survey.dxf
  reports 'unit not used: millimeters, since the drawings are in survey feet' \
    'written: 0 on layer 0'
}

test_a_unit_that_is_not_overruled_is_not_reported() {
  in_unit $millimeters 0 LINE 10 0 20 0 11 100 21 0 > stated.dxf
  in_unit $no_unit 0 LINE 10 0 20 0 11 100 21 0 > unstated.dxf
  plan --unit mm --scale 500 stated.dxf
  reports 'written: 1 on layer 0'
  plan --scale 500 stated.dxf
  reports 'written: 1 on layer 0'
  plan --unit m --scale 500 unstated.dxf
  reports 'written: 1 on layer 0'
}

# ---- The window and the frame

test_a_site_at_survey_coordinates_is_cut() {
  in_unit $meters 0 LINE 10 511950 20 5403050 11 512100 21 5403050 \
    0 CIRCLE 10 512010 20 5403020 40 3 0 LINE 10 513000 20 5403050 11 513010 21 5403050 > site.dxf
  plan --window 512000,5403000,200,100 --scale 500 site.dxf
  plan_has 'ENTITIES 0 LINE 8 0 62 7 10 0 20 100 11 200 21 100 0 CIRCLE 8 0 62 7 10 20 20 40 40 6'
  reports 'written: 2 on layer 0 (1 whole, 1 trimmed, 1 outside)'
}

test_a_window_can_be_turned() {
  in_unit $meters 0 LINE 10 -105 20 90 11 -105 21 110 0 LINE 10 0 20 0 11 1 21 1 \
    0 CIRCLE 10 0 20 0 40 1 > site.dxf
  plan --window -100,100,20,10,90 site.dxf
  plan_has '10 0 20 5 11 10 21 5'
  reports 'written: 1 on layer 0 (0 whole, 1 trimmed, 2 outside)'
}

test_a_street_along_the_edge_is_cut() {
  in_unit $meters 0 LINE 10 0 20 0 11 294 21 21 > site.dxf
  plan --window 0,0,100,100,-85.9144 site.dxf
  reports 'written: 1 on layer 0 (0 whole, 1 trimmed, 0 outside)'
}

test_an_arc_that_ends_a_hair_before_it_starts_is_trimmed() {
  in_unit $meters 0 ARC 10 0 20 5 40 4 50 30 51 29.99999999999999 \
    0 ARC 10 10 20 5 40 4 50 30 51 29.99999999999999 > arcs.dxf
  plan --window 0,0,10,10 arcs.dxf
  reports 'written: 2 on layer 0 (0 whole, 2 trimmed, 0 outside)'
}

test_an_empty_window_still_counts_every_layer() {
  grove > grove.dxf
  plan --window 0,0,10,10 --layer Buildings grove.dxf
  plan_has 'ENTITIES 0 ENDSEC'
  reports 'not chosen: 0 on layer 0 (0 whole, 0 trimmed, 0 outside)' \
    'written: 0 on layer Buildings (0 whole, 0 trimmed, 1 outside)' \
    'not chosen: 2 on layer Trees (1 whole, 1 trimmed, 1 outside)' \
    'left out: 1 TEXT (unsupported)'
}

test_a_bad_window_is_refused() {
  grove > grove.dxf
  for window in 0,0,0,10 0,0,10,10,inf nan,0,10,10; do
    refuses 1 'flatten: the window needs finite numbers, and a width and height above zero' \
      --window "$window" grove.dxf
  done
  for window in '' 0,0,10 0,0,10,10, 0,,10,10 0,0,10,10,0,0 0,0,10m,10m; do
    refuses 1 'flatten: the window has to be X,Y,WIDTH,HEIGHT or X,Y,WIDTH,HEIGHT,ANGLE' \
      --window "$window" grove.dxf
  done
}

test_the_frame_is_written_and_not_reported() {
  grove > grove.dxf
  plan --window 0,0,10,10 --layer Buildings --frame Edge grove.dxf
  plan_has 'ENTITIES 0 POLYLINE 8 Edge 62 7'
  if grep -q Edge report.txt; then fail 'expected the report to leave out Edge'; fi
}

test_the_frame_needs_a_window_and_a_new_layer() {
  grove > grove.dxf
  refuses 1 'flatten: the frame needs a window' --frame Edge grove.dxf
  for layer in TREES 0 ''; do
    refuses 1 "flatten: the frame needs a new layer, and \"$layer\" is blank, 0 or in a drawing" \
      --window 0,0,10,10 --frame "$layer" grove.dxf
  done
}

# ---- The tolerance

test_a_stretched_curve_is_cut_only_with_a_tolerance() {
  stretched_tree > tree.dxf
  plan --tolerance 0.01 tree.dxf
  plan_has 'ENTITIES 0 POLYLINE 8 Trees 62 3 66 1 10 0 20 0 70 1'
  reports 'written: 0 on layer 0' 'written: 1 on layer Trees'
  plan tree.dxf
  plan_has 'ENTITIES 0 ENDSEC'
  reports 'written: 0 on layer 0' 'written: 0 on layer Trees' \
    'left out: 1 CIRCLE (its curves are stretched or tilted)'
}

test_short_lines_are_trimmed_and_chosen_like_any_shape() {
  stretched_tree > tree.dxf
  plan --tolerance 0.01 --window 10,15,10,10 tree.dxf
  reports 'written: 0 on layer 0 (0 whole, 0 trimmed, 0 outside)' \
    'written: 1 on layer Trees (0 whole, 1 trimmed, 0 outside)'
  plan --tolerance 0.01 --layer 0 tree.dxf
  plan_has 'ENTITIES 0 ENDSEC'
  reports 'written: 0 on layer 0' 'not chosen: 1 on layer Trees'
}

test_a_tilted_circle_is_cut_and_an_ellipse_is_not() {
  in_unit $meters 0 CIRCLE 10 0 20 0 40 5 210 0 220 0.6 230 0.8 0 CIRCLE 10 20 20 0 40 5 \
    0 ELLIPSE > curves.dxf
  plan --tolerance 0.01 curves.dxf
  reports 'written: 2 on layer 0' 'left out: 1 ELLIPSE (unsupported)'
}

test_a_bad_tolerance_is_refused() {
  stretched_tree > tree.dxf
  for tolerance in 0 -1 inf nan 1e999; do
    refuses 1 'flatten: the tolerance has to be a finite number above zero' \
      --tolerance "$tolerance" tree.dxf
  done
  for tolerance in '' 0,05 0.05mm; do
    refuses 1 'flatten: the tolerance has to be a number' --tolerance "$tolerance" tree.dxf
  done
}

# ---- The largest plans that the default limit allows

# For this tree, that's about 5.5e-12.
test_the_finest_tolerance() {
  stretched_tree > tree.dxf
  plan --tolerance 6e-12 tree.dxf
  plan_counts VERTEX -gt 1800000
  for tolerance in 5e-12 1e-300; do
    refuses 1 'tree.dxf: the plan expands to more than 2000000 pieces (max_pieces)' \
      --tolerance "$tolerance" tree.dxf
  done
}

test_a_million_trees_and_no_more() {
  forest > forest.dxf
  plan forest.dxf
  plan_counts CIRCLE -eq 1000000
  forest 0 TEXT > labeled.dxf
  refuses 1 'labeled.dxf: the plan expands to more than 2000000 pieces (max_pieces)' labeled.dxf
  plan --max-pieces 2000001 labeled.dxf
}

# Those arcs aren't pieces.
test_a_million_circles_that_each_leave_four_arcs() {
  block Ring 0 CIRCLE 10 4 20 4 40 5 > rings.dxf
  model 0 INSERT 2 Ring 10 0 20 0 70 1000 71 1000 >> rings.dxf
  plan --window 0,0,8,8 --unit m --scale 500 --frame Edge rings.dxf
  plan_counts ARC -eq 4000000
  reports 'written: 1000000 on layer 0 (0 whole, 1000000 trimmed, 0 outside)'
}

# ---- Running the tests

passed=0 failed=0
for name in $(grep -oE '^test_[a-z0-9_]+' "$0"); do
  mkdir "$work/$name"

  # In an `if` or before an `||`, the shell would ignore a command that fails inside the test.
  set +e
  (set -e; cd "$work/$name"; "$name")
  outcome=$?
  set -e

  rm -r "${work:?}/$name"
  if test "$outcome" = 0; then
    passed=$((passed + 1))
  else
    failed=$((failed + 1))
    echo "FAILED: $name" >&2
  fi
done

echo "flatten_test.sh: $passed passed, $failed failed"
test "$failed" = 0 && test "$passed" -gt 0
