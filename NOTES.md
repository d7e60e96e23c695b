# Notes

## Open questions about the spec
None.

## Rules that must always hold
1. Every index in my trimmed model names a record that's in it.
2. A negative index means the record that it meant on its own line, whatever comes later.
3. Welding never changes the texture coordinates or the normal of any corner.
4. I lose only the faces that collapsed, and the rest keep their material and vertex order.
5. Every point lands on the grid, and moves at most half a step along each axis.
6. No record is left that's unused, or that equals another in every frame.
7. The report never understates how far a point moved, and lists just the newly opened edges, each
   once.
8. Drawing any of my faces again, further down and either way round, never changes which edges the
   report lists.
9. If a piece of my model had no open edge, the report lists every open edge that its faces have
   after trimming.
10. All my trimmed frames have the same number of each record, and identical `f`, `l` and `p`
    statements, so any two can be blended.
11. Each frame shows just what it would if trimmed alone, apart from collapsed faces and lines,
    repeated corners, and a plain material's texture coordinates, that another frame or a blend needs.
12. Whatever I draw under a material that I didn't name with `--no-uv`, or under none, keeps its
    texture coordinates.
13. `--no-uv` never changes which of my faces survive, the largest movement, or which edges the
    report lists.
14. An input with nothing to draw never replaces a file of mine.
15. A name never takes in another line, and no line of my output ends in a backslash.
16. No face is removed that would show halfway between two of my frames.

## Other rules
- The grid passes through the origin. A tie goes away from 0, so mirrored halves stay mirrored.
- Only positions are snapped. Texture coordinates, normals, colors and weights keep every digit.
- Points with different colors or weights don't weld, but count as one place for collapsed faces
  and open edges. So do duplicate points in the input.
- Records keep their relative order.
- A face has collapsed if its corners lie on one straight line, or its outline only retraces itself.
  So a flattened sliver goes even if it still has three different corners. One that was flat already
  goes too, so edges can open even with no grid.
- Duplicate faces are all kept. Only `v`, `vt` and `vn` records are merged.
- A corner that equals the next in every way is dropped, so a quad may become a triangle.
  Neighboring corners that weld, but differ in texture coordinates, both stay.
- `l` and `p` statements are kept and renumbered. A line goes if it shrinks to one place.
- Within one `f`, `l` or `p` of the input, every corner has texture coordinates or none has, and
  likewise normals. Otherwise it's refused, even with `--no-uv`. An empty index counts as left out.
- A positive index may name a record further down. Output indexes are all positive.
- Comments are dropped, except on a statement such as `usemtl`, where # may be part of a name.
- A `usemtl`, `o`, `g`, `s` or similar setting is dropped if nothing is drawn under it. `mtllib` is
  always kept, and its file is never opened.
- Curves, surfaces and unknown statements are refused, since their indexes can't be corrected.
- An input with no `f`, `l` or `p` is refused with "nothing to draw", unless one of its lines has a
  mistake, which comes first. A model whose faces all collapse is still written.
- Lines end in LF, CR LF or CR. A final backslash continues a record, `f`, `l` or `p`, if its line
  has no #. A comment that's dropped may end in one.
- Names are never continued. A statement that's copied as text, such as `usemtl`, `mtllib`, `o`, `g`
  or `s`, is refused if its line ends in a backslash, blanks aside, with or without a #.
- Between statements, a line of just a backslash counts as blank.
- `nan`, `inf` and exponents beyond ±999 are refused. So are `1.#INF` and the like: a # just after a
  decimal point doesn't start a comment.
- A number is refused if it has over 2,000 digits on either side of its point, once any exponent has
  moved that.
- A number is written with an exponent only if it would otherwise take more than 8 padding zeros.
- The largest movement is a straight-line distance, rounded up to 6 significant digits. It covers
  every point that the input draws with, even in a face that collapses.
- A side that its own face also walks backward isn't an edge of that face.
- Faces of the input are twins if they go round the same positions in the same order or the reverse,
  starting at any corner. Only positions count, by value. Snapping never makes twins, and
  `f 1 2 3 3` isn't a twin of `f 1 2 3`.
- An edge is open if just one face has it. Any number of twins count as one face, both before and
  after trimming, and the report gives the input line of the first that's kept.
- A piece is a set of the input's faces that are joined by shared edges, directly or through other
  faces, even ones that later collapse. Touching at a corner doesn't join them.
- An open edge of the output is newly opened unless an open edge of its own face's piece was snapped
  onto it. So a border that only moves isn't reported, even where the strip along it collapses.
- `--out` can't be the input file, whether that's named or given with `<`. A pipe's source isn't
  known, so it isn't protected. The output is replaced whole or not at all.

## Rules for frames
- Several FILEs are an animation's frames, numbered from 1. One model is an animation of one frame.
- Frames must have the same `f`, `l` and `p` statements in the same order, with the same point
  number at each corner. A corner has texture coordinates in all frames or none, and likewise a
  normal. Those indexes, the numbers of records and all other statements may differ.
- Frames are read in order, and the first that's unreadable, wrong or unlike frame 1 is the one
  that's named. The message has the line of its first differing statement, or both counts of
  statements if either of the two just ends sooner. With one FILE, a mistake doesn't name the file.
- A frame with nothing to draw is wrong, so it isn't compared with frame 1.
- A face goes only if it has collapsed in every frame, and also halfway between every two, neighbors
  or not. There each corner is at the exact mean of its two snapped positions, and isn't snapped
  again. A face that's kept this way is like any other, in the report too.
- A line goes only if it has collapsed in every frame. A corner is dropped only if it equals the
  next in every frame.
- Two corners share a record just when their values are equal in every frame, so one input record
  may become several.
- Each kind of record is ordered by the lowest index that its surviving corners had in frame 1. Ties
  go by the lowest index in frame 2 of just the corners that had that one, and so on.
- Several FILEs need exactly one of `--out-dir` and `--frame`. Either also works with one FILE.
- These exit with 2: both options, an N that's no frame, standard input among several FILEs, an
  output that is any input, and `--out-dir` with `--out`, standard input or two frames of one file
  name. `/dev/stdin` and `/dev/fd/0` count as standard input, as `-` does.
- Nothing is written on exit 1 or 2, and DIR isn't made.
- `--out-dir` stops at the first file that it can't write, and gives no report. The frames before it
  are new, and the rest are as they were.
- A frame is never written through a symbolic link in DIR. One that leads to an input exits with 2,
  as does one that loops or leaves DIR, since it can't be checked. Any other is a failed write.
- With several FILEs, every frame is reported, whichever are written. Twins and pieces are found in
  each frame's own input.
- A face that's kept still has its edges in a frame where it's flat. As ever, a side that it also
  walks backward isn't one, so a triangle with two corners in one place has none.

## Rules for `--no-uv`
- A material is plain if `--no-uv` names it. An `f`, `l` or `p` statement loses its texture
  coordinates just when every frame draws it under a plain material, which needn't be the same one.
- Trimming goes on as if those corners had never had any. So a corner may now repeat and go, which
  can reorder the points, and swap the two ends of an edge in the report.
- A material's name is all that follows `usemtl`, even a # and what's after it, without the blanks
  at either end. It may be empty.
- NAME has to equal it byte for byte, in any encoding. NAME isn't trimmed, may begin with a dash,
  and may be given twice.
- The first NAME that no `usemtl` of any frame has exits with 2. One with nothing drawn under it is
  no mistake.
- Every other refusal comes before that one. So a texture index that would be dropped still has to
  name a record, and frames still have to match as they were given.
- The report's first numbers count the input as it was given.
