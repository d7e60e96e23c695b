# Reviews

## 2027-01-07, at 80cd9a1

One small bug was found, in reading the text. None was found in the trimming or the report.

### What was tried
- 6,000 random models and animations of up to 5 frames, against a separate model in exact fractions.
  They had ties, twins, colors, negative and forward indexes, continued lines, each kind of line end
  and `--no-uv`. The records and their order, the statements, the materials, the movement and the
  listed edges all agreed.
- Odd numbers, indexes and material names, comments that look like statements, a file cut short, the
  same model twice in one file, and the command piped into itself.
- Outputs that lead to an input by a link or `..`, odd and long file names, a pipe that stalls for
  40 s, closed standard streams, and signals while it reads and while it writes.
- A million triangles (5 to 9 s, 1 GB), 5,000 small frames (6 s), 400,000 faces on one edge (2 s)
  and numbers of over 1,000 digits. Nothing panicked or stalled.

### Bugs
1. **A name that ends in a backslash swallows an unsupported statement on the next line.** This is
   minor, since few files would have both. With no options:

       v 0 0 0
       v 1 0 0
       v 0 1 0
       usemtl red\
       curv 0 1 1 2 3
       f 1 2 3

   - The right answer is exit 1, with nothing written. NOTES.md refuses curves, and refuses such a
     name "if the next line is blank, a comment or a statement of its own".
   - The program exits with 0 and no warning, and writes `usemtl red curv 0 1 1 2 3`. The curve is
     lost, and the face is under a material that doesn't exist.
   - Likewise `o C:\models\` above `call lid.obj` becomes `o C:\models call lid.obj`, which loses
     the included model. Without the backslash, that file is refused.

### For the owner to decide
Each of these was seen, and none breaks a written rule. The worst is first.

1. **A blend of two frames can have a hole, while the report says 0.** A face goes if it has
   collapsed in every frame, even if it collapses differently in each, and so has area in between.
   Frame 1 begins `v 0 0 0`, `v 0.02 0 0`, `v 0 1 0`, and frame 2 begins `v 0 0 0`, `v 1 0 0`,
   `v 0 0.02 0`. Both go on with this, which makes a closed solid:

       v 0 -2 -1
       v 3 1 -1
       v -2 1 -1
       f 1 2 3
       f 2 1 4
       f 3 2 5
       f 1 3 6
       f 2 4 5
       f 3 5 6
       f 1 6 4
       f 4 6 5

   With `--grid 0.1 --frame 1`, `f 1 2 3` goes, and the report ends "largest movement 0.02, newly
   opened edges 0". Halfway between the frames, the hole is five grid steps wide. Should such a face
   be kept, or reported?
2. **A pipe can cost you a file, with exit 0.** `cat a.obj | meshtrim --grid 100 --out a.obj`
   replaced the example pyramid with a model of no faces. NOTES.md names that gap. Also, an empty
   input counts as a model, so `cat missing.obj | meshtrim --out good.obj` empties good.obj. Should
   an empty input be refused?
3. **The report does miss the cracks that README.md says it may.** At `--grid 0.1`, a pyramid like
   the example reports 3 edges. That falls to 0 with an inner shell 0.001 away, or with back faces
   that repeat a corner, and to 1 with a flap that collapses onto the crack. A T-junction that
   snapping pulls half a step apart reports 0.
4. **Snapping can turn a face over, with no warning.** `v 0 0 0`, `v 2 0.14 0`, `v 1 0.06 0` and
   `f 1 3 2` face +z, and at `--grid 0.1` they face -z. A renderer that culls back faces loses it.
5. **A failed or killed `--out-dir` run leaves new frames beside old ones,** which may not blend.
   The exit code says that it failed, but nothing in the folder does.
6. **`--no-uv day` silently drops nothing** from a face that's `night` in another frame. That's the
   open question in NOTES.md.
7. **A file that's cut inside its last corner can pass.** A final `f 1/1/1 2/1/1 3/` is written as
   `f 1/1/1 2/1/1 3`, with exit 0. Should a face that mixes kinds of corner be refused?
