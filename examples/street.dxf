999
A street with two plots, one the mirror of the other. Each has a house and a row of trees.
  0
SECTION
  2
HEADER
  9
$INSUNITS
 70
6
  0
ENDSEC
  0
SECTION
  2
TABLES
  0
TABLE
  2
LAYER
  0
LAYER
  2
Buildings
 62
1
  0
LAYER
  2
Trees
 62
3
  0
LAYER
  2
Roads
 62
8
  0
ENDTAB
  0
ENDSEC
  0
SECTION
  2
BLOCKS
  0
BLOCK
  2
Tree
 10
0
 20
0
  0
CIRCLE
  8
0
 10
0
 20
0
 40
2
  0
HATCH
  8
0
  0
ENDBLK
  0
BLOCK
  2
Plot
 10
0
 20
0
  0
LWPOLYLINE
  8
0
 90
4
 70
1
 10
4
 20
6
 10
14
 20
6
 42
0.5
 10
14
 20
14
 10
4
 20
14
  0
ARC
  8
0
 62
0
 10
6
 20
6
 40
1
 50
270
 51
0
  0
INSERT
  8
Trees
  2
Tree
 10
4
 20
2
 70
3
 44
6
  0
ENDBLK
  0
ENDSEC
  0
SECTION
  2
ENTITIES
  0
LINE
  8
Roads
 10
0
 20
-2
 11
40
 21
-2
  0
INSERT
  8
Buildings
 62
5
  2
Plot
 10
20
 20
0
  0
INSERT
  8
Buildings
 62
6
  2
Plot
 10
20
 20
0
 41
-1
  0
TEXT
  8
Roads
 10
15
 20
-5
 40
1
  1
Mill Street
  0
ENDSEC
  0
EOF
