# Notes

## Open questions about the spec
None.

## Rules that must always hold
1. Every index in my trimmed model names a record that's in it.
2. A negative index means the record that it meant on its own line, whatever comes later.
3. Welding never changes the texture coordinates or the normal of any corner.
4. I lose only the faces that collapsed, and the rest keep their material and vertex order.
5. Every point lands on the grid, and moves at most half a step along each axis.
6. No record is left that's unused, or that equals another in every frame.
7. The report never understates how far a point moved, and lists just the newly opened edges, each
   once.
8. Drawing any of my faces again, further down and either way round, never changes which edges the
   report lists.
9. If a piece of my model had no open edge, the report lists every open edge that its faces have
   after trimming.
10. All my trimmed frames have the same number of each record, and identical `f`, `l` and `p`
    statements, so any two can be blended.
11. Each frame shows just what it would if trimmed alone, apart from collapsed faces and lines,
    repeated corners, and a plain material's texture coordinates, that another frame or a blend
    needs.
12. Whatever I draw under a material that I didn't name with `--no-uv`, or under none, keeps its
    texture coordinates.
13. `--no-uv` never changes which of my faces survive, the largest movement, or which edges the
    report lists.
14. An input with no `f`, `l` or `p` never replaces a file of mine. It's refused with "nothing to
    draw", after any mistake in its lines and before it's compared with frame 1.
15. A name never takes in another line, and no line of my output ends in a backslash.
16. No face is removed that would be visible halfway between any two of my frames. There each corner
    is at the exact mean of its two snapped positions, and isn't snapped again.

## Other rules

### Reading
- Lines end in LF, CR LF or CR, and blanks at either end don't count.
- A final backslash continues a record, `f`, `l` or `p`, if its line has no #. A comment that's
  dropped may end in one. Between statements, a line of just a backslash counts as blank.
- A positive index may name a record further down.
- Within one `f`, `l` or `p`, every corner has texture coordinates or none has, and likewise
  normals. Otherwise it's refused. An empty index counts as left out.
- Curves, surfaces and unknown statements are refused, since their indexes can't be corrected.
- `nan`, `inf` and exponents beyond ±999 are refused. So are `1.#INF` and the like: a # just after a
  decimal point doesn't start a comment.
- A number is refused if it has over 2,000 digits on either side of its point, once any exponent has
  moved that.

### Trimming
- The grid passes through the origin. A tie goes away from 0, so mirrored halves stay mirrored.
- Only positions are snapped. Texture coordinates, normals, colors and weights keep every digit.
- Points with different colors or weights don't weld, but count as one place for collapsed faces
  and open edges. So do duplicate points in the input.
- A face that had collapsed already in the input goes too, so edges can open even with no grid.
- Duplicate faces are all kept, and so is every `p`. Only `v`, `vt` and `vn` records are merged.
- A corner is dropped if it equals the next in every way and in every frame, so a quad may become a
  triangle. Neighboring corners that weld, but differ in texture coordinates, both stay.
- Two corners share a record just when their values are equal in every frame, so one input record
  may become several.

### Writing
- Each kind of record is ordered by the lowest index that its surviving corners had in frame 1. Ties
  go by the lowest index in frame 2 of just the corners that had that one, and so on.
- Comments are dropped, except on a statement such as `usemtl`, where # may be part of a name.
- A `usemtl`, `o`, `g`, `s` or similar setting is dropped if nothing is drawn under it. `mtllib` is
  always kept, and its file is never opened.
- A number is written with an exponent only if it would otherwise take more than 8 padding zeros.
- A model is written even if all of its faces collapse.

### The report
- The largest movement is a straight-line distance, rounded up to 6 significant digits. It covers
  every point that the input draws with, even in a face that collapses.
- A side that its own face also walks backward isn't an edge of that face. A face that's kept has
  its other edges even in a frame where it's flat.
- Twins and pieces are found in each frame's own input, so snapping never makes twins, and a face
  that later collapses still joins a piece. Touching at a corner doesn't.
- Twins may start at any corner, and only their positions count, by value. They count as one face
  both before and after trimming, and the report gives the input line of the first that's kept.

### Frames
- One model is an animation of one frame.
- A corner has texture coordinates in all frames or none, and likewise a normal. Those indexes, the
  numbers of records and all statements but `f`, `l` and `p` may differ.
- Frames are read in order, and the first that's unreadable, wrong or unlike frame 1 is refused. A
  mistake names its file if there are several. A mismatch gives the line of the first differing
  statement, or both counts of statements if either frame just ends sooner.

### Options and files
- Several FILEs need exactly one of `--out-dir` and `--frame`. Either also works with one FILE.
- These exit with 2: both options, an N that's no frame, standard input among several FILEs, and
  `--out-dir` with `--out`, standard input or two frames of one file name. `/dev/stdin` and
  `/dev/fd/0` count as standard input, as `-` does.
- An output that is any input exits with 2, whether that's named or given with `<`.
- DIR isn't made on exit 1 or 2.
- Each output file is replaced whole or not at all. `--out-dir` stops at the first that it can't
  write, and gives no report. The frames before it are new, and the rest are as they were.
- A frame is never written through a symbolic link in DIR. One that leads to an input exits with 2,
  as does one that loops or leaves DIR, since it can't be checked. Any other is a failed write.

### `--no-uv`
- A material's name is all that follows `usemtl`, even a # and what's after it, without the blanks
  at either end. It may be empty.
- NAME has to equal it byte for byte, in any encoding. NAME isn't trimmed, may begin with a dash,
  and may be given twice.
- A NAME is known if any frame has a `usemtl` for it, even with nothing drawn under it. The first
  unknown one is given, but only once the inputs have passed every other check as they were written.
- A corner that loses its texture coordinates may then repeat the next and go, which can reorder the
  points, and swap the two ends of an edge in the report.
