999
A park behind the street, in millimeters. It has a path, and 80 trees that are stretched into ovals.
  0
SECTION
  2
HEADER
  9
$INSUNITS
 70
4
  0
ENDSEC
  0
SECTION
  2
TABLES
  0
TABLE
  2
LAYER
  0
LAYER
  2
Trees
 62
3
  0
LAYER
  2
Paths
 62
8
  0
ENDTAB
  0
ENDSEC
  0
SECTION
  2
BLOCKS
  0
BLOCK
  2
Tree
 10
0
 20
0
  0
CIRCLE
  8
0
 10
0
 20
0
 40
1000
  0
ENDBLK
  0
ENDSEC
  0
SECTION
  2
ENTITIES
  0
LINE
  8
Paths
 10
0
 20
20000
 11
40000
 21
20000
  0
INSERT
  8
Trees
  2
Tree
 10
2000
 20
23000
 41
1.5
 70
10
 71
8
 44
4000
 45
3000
  0
ENDSEC
  0
EOF
