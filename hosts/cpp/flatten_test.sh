#!/bin/sh
# Tests the small caller, whose path is the argument. It runs in the package's folder.
set -eu
flatten=$1
work=$(mktemp -d)
trap 'rm -r "$work"' EXIT

# Expects a command to print no plan, and to end with this status and message.
refuses() {
  wanted_status=$1 message=$2 status=0
  shift 2
  "$flatten" "$@" > "$work/plan.dxf" 2> "$work/report" || status=$?
  test "$status" = "$wanted_status"
  test ! -s "$work/plan.dxf"
  echo "$message" | diff - "$work/report"
}

"$flatten" --layer buildings --layer trees examples/street.dxf > "$work/plan.dxf" 2> "$work/report"
diff - "$work/report" <<END
not chosen: 0 on layer 0
written: 4 on layer Buildings
written: 6 on layer Trees
not chosen: 1 on layer Roads
left out: 6 HATCH (unsupported)
left out: 1 TEXT (unsupported)
END
test "$(grep -cxE 'LINE|ARC|CIRCLE|POLYLINE|INSERT' "$work/plan.dxf")" = 10

head -n 100 examples/street.dxf > "$work/cut.dxf"
refuses 1 "$work/cut.dxf: the file ends before its EOF record" examples/street.dxf "$work/cut.dxf"
cat examples/street.dxf examples/street.dxf > "$work/joined.dxf"
refuses 1 "$work/joined.dxf: this has more than one drawing, so give each drawing as its own file" \
  "$work/joined.dxf"
refuses 1 "flatten: no drawing has a layer named Tres" --layer Tres examples/street.dxf
refuses 1 "flatten: can't read examples" examples
refuses 1 "flatten: can't read $work/missing.dxf" "$work/missing.dxf"
refuses 2 "usage: flatten [--layer NAME]... [--max-pieces N] [--unit mm|cm|m|in|ft] [--scale N]
               [--window X,Y,WIDTH,HEIGHT[,ANGLE]] [--frame LAYER] [--tolerance LENGTH]
               DRAWING.dxf... > PLAN.dxf" --layer

# Expects the plan to have these groups in a row. Spaces stand for line breaks.
plan_has() { tr '\n' ' ' < "$work/plan.dxf" | grep -qF " $1 "; }

printf '%s\n' 0 SECTION 2 ENTITIES 0 LINE 10 0 20 0 11 10 21 0 0 ENDSEC 0 EOF > "$work/bare.dxf"
for unit in in=1 ft=2 mm=4 cm=5 m=6; do
  "$flatten" --unit "${unit%=*}" "$work/bare.dxf" > "$work/plan.dxf" 2> "$work/report"
  plan_has "\$INSUNITS 70 ${unit#*=}"
done
refuses 1 "flatten: the unit has to be mm, cm, m, in or ft" --unit km "$work/bare.dxf"

"$flatten" --unit m --scale 2.5 "$work/bare.dxf" > "$work/plan.dxf" 2> "$work/report"
plan_has '$INSUNITS 70 4'
plan_has '10 0 20 0 11 4000 21 0'
refuses 1 "flatten: the scale needs a unit, and no drawing states one" --scale 200 "$work/bare.dxf"
for scale in -500 0 nan 1e999; do
  refuses 1 "flatten: the scale has to be a finite number above zero" \
    --scale "$scale" examples/street.dxf
done
for scale in '' 1:500 1/500 2,5; do
  refuses 1 "flatten: the scale has to be N, for 1:N" --scale "$scale" examples/street.dxf
done

# Writes a drawing whose header gives the unit with this number.
in_unit() {
  number=$1
  shift
  printf '%s\n' 0 SECTION 2 HEADER 9 '$INSUNITS' 70 "$number" 0 ENDSEC 0 SECTION 2 ENTITIES "$@" \
    0 ENDSEC 0 EOF
}

reports() { printf '%s\n' "$@" | diff - "$work/report"; }
plan() { "$flatten" "$@" > "$work/plan.dxf" 2> "$work/report"; }

in_unit 4 0 LINE 10 0 20 0 11 100 21 0 > "$work/stated.dxf"
in_unit 0 0 LINE 10 0 20 0 11 100 21 0 > "$work/unstated.dxf"
in_unit 4 > "$work/empty.dxf"
in_unit 21 > "$work/survey.dxf"
not_used='unit not used: meters, since the drawings are in millimeters'
plan --unit m --scale 500 "$work/stated.dxf"
plan_has '11 0.2 21 0'
reports "$not_used" 'written: 1 on layer 0'
plan --unit m --scale 500 "$work/unstated.dxf" "$work/empty.dxf"
plan_has '11 0.2 21 0'
reports "$not_used" 'written: 1 on layer 0'
plan --unit m "$work/stated.dxf"
reports "$not_used" 'written: 1 on layer 0'
plan --unit mm --scale 500 "$work/survey.dxf"
reports 'unit not used: millimeters, since the drawings are in survey feet' 'written: 0 on layer 0'
plan --unit mm --scale 500 "$work/stated.dxf"
reports 'written: 1 on layer 0'
plan --scale 500 "$work/stated.dxf"
reports 'written: 1 on layer 0'
plan --unit m --scale 500 "$work/unstated.dxf"
reports 'written: 1 on layer 0'

in_meters() { in_unit 6 "$@" > "$work/site.dxf"; }
cut_site() { plan "$@" "$work/site.dxf"; }

in_meters 0 LINE 10 511950 20 5403050 11 512100 21 5403050 0 CIRCLE 10 512010 20 5403020 40 3 \
  0 LINE 10 513000 20 5403050 11 513010 21 5403050
cut_site --window 512000,5403000,200,100 --scale 500
plan_has 'ENTITIES 0 LINE 8 0 62 7 10 0 20 100 11 200 21 100 0 CIRCLE 8 0 62 7 10 20 20 40 40 6'
echo 'written: 2 on layer 0 (1 whole, 1 trimmed, 1 outside)' | diff - "$work/report"

in_meters 0 LINE 10 -105 20 90 11 -105 21 110 0 LINE 10 0 20 0 11 1 21 1 0 CIRCLE 10 0 20 0 40 1
cut_site --window -100,100,20,10,90
plan_has '10 0 20 5 11 10 21 5'
echo 'written: 1 on layer 0 (0 whole, 1 trimmed, 2 outside)' | diff - "$work/report"

in_meters 0 LINE 10 0 20 0 11 294 21 21
cut_site --window 0,0,100,100,-85.9144
echo 'written: 1 on layer 0 (0 whole, 1 trimmed, 0 outside)' | diff - "$work/report"

in_meters 0 ARC 10 0 20 5 40 4 50 30 51 29.99999999999999 \
  0 ARC 10 10 20 5 40 4 50 30 51 29.99999999999999
cut_site --window 0,0,10,10
echo 'written: 2 on layer 0 (0 whole, 2 trimmed, 0 outside)' | diff - "$work/report"

in_meters 0 LINE 8 Buildings 10 20 20 0 11 30 21 0 0 CIRCLE 8 Trees 10 5 20 5 40 1 \
  0 CIRCLE 8 Trees 10 10 20 5 40 1 0 CIRCLE 8 Trees 10 11 20 5 40 1 0 TEXT 10 50 20 50
cut_site --window 0,0,10,10 --layer Buildings
plan_has 'ENTITIES 0 ENDSEC'
diff - "$work/report" <<END
not chosen: 0 on layer 0 (0 whole, 0 trimmed, 0 outside)
written: 0 on layer Buildings (0 whole, 0 trimmed, 1 outside)
not chosen: 2 on layer Trees (1 whole, 1 trimmed, 1 outside)
left out: 1 TEXT (unsupported)
END
for window in 0,0,0,10 0,0,10,10,inf nan,0,10,10; do
  refuses 1 "flatten: the window needs finite numbers, and a width and height above zero" \
    --window "$window" "$work/site.dxf"
done
for window in '' 0,0,10 0,0,10,10, 0,,10,10 0,0,10,10,0,0 0,0,10m,10m; do
  refuses 1 "flatten: the window has to be X,Y,WIDTH,HEIGHT or X,Y,WIDTH,HEIGHT,ANGLE" \
    --window "$window" "$work/site.dxf"
done

cut_site --window 0,0,10,10 --layer Buildings --frame Edge
plan_has 'ENTITIES 0 POLYLINE 8 Edge 62 7'
test "$(grep -c Edge "$work/report")" = 0
refuses 1 "flatten: the frame needs a window" --frame Edge "$work/site.dxf"
for layer in TREES 0 ''; do
  refuses 1 "flatten: the frame needs a new layer, and \"$layer\" is blank, 0 or in a drawing" \
    --window 0,0,10,10 --frame "$layer" "$work/site.dxf"
done

printf '%s\n' 0 SECTION 2 BLOCKS 0 BLOCK 2 Tree 0 CIRCLE 62 0 10 0 20 0 40 2 0 ENDBLK 0 ENDSEC \
  0 SECTION 2 ENTITIES 0 INSERT 2 Tree 8 Trees 62 3 10 10 20 20 41 2 0 ENDSEC 0 EOF \
  > "$work/site.dxf"

cut_site --tolerance 0.01
plan_has 'ENTITIES 0 POLYLINE 8 Trees 62 3 66 1 10 0 20 0 70 1'
reports 'written: 0 on layer 0' 'written: 1 on layer Trees'
cut_site
plan_has 'ENTITIES 0 ENDSEC'
reports 'written: 0 on layer 0' 'written: 0 on layer Trees' \
  'left out: 1 CIRCLE (its curves are stretched or tilted)'
cut_site --tolerance 0.01 --window 10,15,10,10
reports 'written: 0 on layer 0 (0 whole, 0 trimmed, 0 outside)' \
  'written: 1 on layer Trees (0 whole, 1 trimmed, 0 outside)'
cut_site --tolerance 0.01 --layer 0
plan_has 'ENTITIES 0 ENDSEC'
reports 'written: 0 on layer 0' 'not chosen: 1 on layer Trees'
for tolerance in 0 -1 inf nan 1e999; do
  refuses 1 "flatten: the tolerance has to be a finite number above zero" \
    --tolerance "$tolerance" "$work/site.dxf"
done
for tolerance in '' 0,05 0.05mm; do
  refuses 1 "flatten: the tolerance has to be a number" --tolerance "$tolerance" "$work/site.dxf"
done

# The finest tolerance that the default limit allows for this tree is about 5.5e-12.
test "$("$flatten" --tolerance 6e-12 "$work/site.dxf" 2> "$work/report" | grep -cx VERTEX)" \
  -gt 1800000
for tolerance in 5e-12 1e-300; do
  refuses 1 "$work/site.dxf: the plan expands to more than 2000000 pieces (max_pieces)" \
    --tolerance "$tolerance" "$work/site.dxf"
done

in_meters 0 CIRCLE 10 0 20 0 40 5 210 0 220 0.6 230 0.8 0 CIRCLE 10 20 20 0 40 5 0 ELLIPSE
cut_site --tolerance 0.01
reports 'written: 2 on layer 0' 'left out: 1 ELLIPSE (unsupported)'

# A drawing can't add a line to the report, or erase one, through a name or a kind.
printf '%s\n' 0 SECTION 2 ENTITIES 0 LINE 8 'A\U+000Aleft out: 9' 10 0 20 0 11 1 21 1 \
  0 "$(printf 'B\033[2J')" 0 ENDSEC 0 EOF > "$work/forged.dxf"
"$flatten" "$work/forged.dxf" > /dev/null 2> "$work/report"
diff - "$work/report" <<END
written: 0 on layer 0
written: 1 on layer A�left out: 9
left out: 1 B�[2J (unsupported)
END
printf '%s\n' 0 SECTION 2 ENTITIES 0 INSERT 2 'A\U+000D\U+0000B' 10 0 20 0 0 ENDSEC 0 EOF \
  > "$work/forged.dxf"
refuses 1 "$work/forged.dxf: block A��B is placed, but never defined" "$work/forged.dxf"

# The largest plan that the default limit allows has a million trees, of two pieces each.
forest() {
  printf '%s\n' 0 SECTION 2 BLOCKS 0 BLOCK 2 Tree 0 CIRCLE 10 0 20 0 40 2 0 ENDBLK 0 ENDSEC \
    0 SECTION 2 ENTITIES 0 INSERT 2 Tree 10 0 20 0 50 17 70 1000 71 1000 44 5 45 5 "$@" \
    0 ENDSEC 0 EOF > "$work/forest.dxf"
}

forest
test "$("$flatten" "$work/forest.dxf" 2> "$work/report" | grep -cx CIRCLE)" = 1000000
forest 0 TEXT
refuses 1 "$work/forest.dxf: the plan expands to more than 2000000 pieces (max_pieces)" \
  "$work/forest.dxf"
"$flatten" --max-pieces 2000001 "$work/forest.dxf" > /dev/null 2> "$work/report"

# Each of a million circles leaves four arcs, and those aren't pieces.
printf '%s\n' 0 SECTION 2 BLOCKS 0 BLOCK 2 Ring 0 CIRCLE 10 4 20 4 40 5 0 ENDBLK 0 ENDSEC \
  0 SECTION 2 ENTITIES 0 INSERT 2 Ring 10 0 20 0 70 1000 71 1000 0 ENDSEC 0 EOF > "$work/rings.dxf"
test "$("$flatten" --window 0,0,8,8 --unit m --scale 500 --frame Edge "$work/rings.dxf" \
  2> "$work/report" | grep -cx ARC)" = 4000000
echo 'written: 1000000 on layer 0 (0 whole, 1000000 trimmed, 0 outside)' | diff - "$work/report"
