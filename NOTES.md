# Notes

## Open questions about the spec
- **What is a collapsed face?** Taken as one with nothing left to draw: its corners lie on one
  straight line, or its outline only retraces itself. So a flattened sliver goes even if it still
  has three different corners, and the edges that this opens are reported.
- **What is a newly opened edge?** Taken as an edge that just one face of the output has, and that
  no open edge of the input was snapped onto. So a border that only moves isn't reported.
- **Are duplicate faces among the "duplicates"?** Taken as no, since a show may draw a face twice
  on purpose. Only `v`, `vt` and `vn` records are merged.
- **What if two neighboring corners of a surviving face weld, but differ in texture coordinates?**
  Both stay, so the face names one point twice. Dropping one would merge them.

## Rules that must always hold
1. Every index in my trimmed model names a record that's in it.
2. A negative index means the record that it meant on its own line, whatever comes later.
3. Welding never changes the texture coordinates or the normal of any corner.
4. I lose only the faces that collapsed, and the rest keep their material and vertex order.
5. Every point lands on the grid, and moves at most half a step along each axis.
6. No duplicate or unused record is left.
7. The report never understates how far a point moved, and lists every newly opened edge.
