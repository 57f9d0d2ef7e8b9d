# planflat

Reads the lines, arcs and nested blocks of text DXF drawings, and writes one flat plan with inherited
layers and colors resolved. It's a library for a C++ program to call.
