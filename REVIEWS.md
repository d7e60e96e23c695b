# Reviews

## 2027-01-07, at 80cd9a1

One small bug was found, in reading the text. None was found in the trimming or the report.

### What was tried
- 6,000 random models and animations of up to 5 frames, against a separate model in exact fractions.
  They had ties, twins, colors, negative and forward indexes, continued lines, each kind of line end
  and `--no-uv`. The records and their order, the statements, the materials, the movement and the
  listed edges all agreed.
- Odd numbers, indexes and material names, comments that look like statements, a file cut short, the
  same model twice in one file, and the command piped into itself.
- Outputs that lead to an input by a link or `..`, odd and long file names, a pipe that stalls for
  40 s, closed standard streams, and signals while it reads and while it writes.
- A million triangles (5 to 9 s, 1 GB), 5,000 small frames (6 s), 400,000 faces on one edge (2 s)
  and numbers of over 1,000 digits. Nothing panicked or stalled.

### Bugs
1. **A name that ends in a backslash swallows an unsupported statement on the next line.** This is
   minor, since few files would have both. With no options:

       v 0 0 0
       v 1 0 0
       v 0 1 0
       usemtl red\
       curv 0 1 1 2 3
       f 1 2 3

   - The right answer is exit 1, with nothing written. NOTES.md refuses curves, and refuses such a
     name "if the next line is blank, a comment or a statement of its own".
   - The program exits with 0 and no warning, and writes `usemtl red curv 0 1 1 2 3`. The curve is
     lost, and the face is under a material that doesn't exist.
   - Likewise `o C:\models\` above `call lid.obj` becomes `o C:\models call lid.obj`, which loses
     the included model. Without the backslash, that file is refused.

### For the owner to decide
Each of these was seen, and none breaks a written rule. The worst is first.

1. **A blend of two frames can have a hole, while the report says 0.** A face goes if it has
   collapsed in every frame, even if it collapses differently in each, and so has area in between.
   Frame 1 begins `v 0 0 0`, `v 0.02 0 0`, `v 0 1 0`, and frame 2 begins `v 0 0 0`, `v 1 0 0`,
   `v 0 0.02 0`. Both go on with this, which makes a closed solid:

       v 0 -2 -1
       v 3 1 -1
       v -2 1 -1
       f 1 2 3
       f 2 1 4
       f 3 2 5
       f 1 3 6
       f 2 4 5
       f 3 5 6
       f 1 6 4
       f 4 6 5

   With `--grid 0.1 --frame 1`, `f 1 2 3` goes, and the report ends "largest movement 0.02, newly
   opened edges 0". Halfway between the frames, the hole is five grid steps wide. Should such a face
   be kept, or reported?
2. **A pipe can cost you a file, with exit 0.** `cat a.obj | meshtrim --grid 100 --out a.obj`
   replaced the example pyramid with a model of no faces. NOTES.md names that gap. Also, an empty
   input counts as a model, so `cat missing.obj | meshtrim --out good.obj` empties good.obj. Should
   an empty input be refused?
3. **The report does miss the cracks that README.md says it may.** At `--grid 0.1`, a pyramid like
   the example reports 3 edges. That falls to 0 with an inner shell 0.001 away, or with back faces
   that repeat a corner, and to 1 with a flap that collapses onto the crack. A T-junction that
   snapping pulls half a step apart reports 0.
4. **Snapping can turn a face over, with no warning.** `v 0 0 0`, `v 2 0.14 0`, `v 1 0.06 0` and
   `f 1 3 2` face +z, and at `--grid 0.1` they face -z. A renderer that culls back faces loses it.
5. **A failed or killed `--out-dir` run leaves new frames beside old ones,** which may not blend.
   The exit code says that it failed, but nothing in the folder does.
6. **`--no-uv day` silently drops nothing** from a face that's `night` in another frame. That's the
   open question in NOTES.md.
7. **A file that's cut inside its last corner can pass.** A final `f 1/1/1 2/1/1 3/` is written as
   `f 1/1/1 2/1/1 3`, with exit 0. Should a face that mixes kinds of corner be refused?

## 2027-01-08, at 25de8ac

This looked where the review above didn't. It found one more small bug with a final backslash, and
none in the trimming or the report. The bug above is still there.

### What was tried
- 500 spheres and tori of up to 4 frames, with seams, poles, flattened frames and five styles of
  number. Each was trimmed again, with its frames reversed and doubled, with back faces, with
  `--no-uv`, and as one frame alone. The runs agreed wherever NOTES.md says that they should.
- Control characters, Unicode spaces and byte order marks around a keyword, UTF-16, a # or a comment
  together with a backslash, and odd values of `--grid`.
- Named pipes, `<(…)`, sockets, a terminal and non-blocking streams. Also nine kinds of link in DIR,
  paths with `/./`, limits on file size and open files, and eight runs saving one file at once.
- Input meant to be slow: coordinates that are multiples of 2^64 or near a double's limits, 300,000
  materials, 20,000 `--no-uv` names, 20,000 frames, and a `p` of 500,000 points. None took over 4 s.
  `--grid 1e-999` takes 7 s for 10,000 points, but no user would choose that.

### Bugs
1. **A name that has a # and ends in a backslash isn't refused, and is written just above a face.**
   This is minor, since such names are rare. With no options:

       o C:\Scene #2\

       v 0 0 0
       v 1 0 0
       v 0 1 0
       f 1 2 3

   - The right answer is exit 1, with nothing written, as it is for `o C:\Scene 2\`. NOTES.md says
     that "# may be part of a name", and that a name that ends in a backslash "is refused if the next
     line is blank, a comment or a statement of its own".
   - The program exits with 0 and no warning. It drops the blank line, and its output ends:

         o C:\Scene #2\
         f 1 2 3

     A loader that continues every line with a final backslash would read the input's face, but lose
     the output's. No other loader was run here. meshtrim itself reads it back, since NOTES.md also
     says that a line with a # isn't continued.
   - `usemtl Material #25\` above a comment goes the same way.

### For the owner to decide
Each of these was seen, and none breaks a written rule. The worst is first.

1. **Welding can smooth a hard edge, with no warning.** A model with no normals may mark a crease by
   giving each side its own points:

       v 0 0 0
       v 1 0 0
       v 0 1 0
       v 0 0 0
       v 1 0 0
       v 0 0 1
       s 1
       f 1 2 3
       f 5 4 6

   With no options, the second face becomes `f 2 1 4`. A player that works out normals from shared
   points would then shade the right angle as round. Should README.md warn of that?
2. **Some models lose their content with exit 0.** A point cloud of only `v` lines becomes an empty
   file, though the report does count the points down to 0. Colors that are kept in comments, as in
   ZBrush's `#MRGB ffff0000ff00ff00ff0000ff`, go with no mention. Should either be refused?
3. **The output can be larger than the input.** 20,000 pyramids with negative indexes grew from 2.6
   to 3.6 MB, since output indexes are positive. At `--grid 0.015625`, which is 1/64, `0.11` becomes
   `0.109375`. The report's sizes show it. Should it warn too?
4. **`--no-uv red` passes over `usemtl red # lid`,** since the comment is part of the name. If the
   file also has a plain `usemtl red`, it exits with 0, and the lid keeps its texture coordinates.
