# meshtrim

Makes an OBJ model smaller. It snaps points to a grid, welds duplicates, removes collapsed faces and
unused records, and corrects the point, texture and normal indexes.

    stet build -o tmp/meshtrim
    tmp/meshtrim examples/pyramid.obj --grid 0.1 --out tmp/small.obj

The report goes to standard error:

    points: 7 -> 5
    texture coordinates: 4 -> 3
    normals: 0 -> 0
    faces: 6 -> 5
    bytes: 481 -> 162
    largest movement: 0.02, from (0.5 0.02 0) to (0.5 0 0)
    newly opened edges: 3
      (1 0 0) to (0.5 0 0), of the face on input line 14
      (0 0 0) to (0.5 0 0), of the face on input line 15
      (0 0 0) to (1 0 0), of the face on input line 19

With no file it reads standard input, and with no `--out` it writes to standard output. With no
`--grid` nothing moves, and only exact duplicates weld. All arithmetic is exact, in decimal. A model
with a million textured triangles takes about 6 seconds and 1 GB of memory.

It exits with 0 if it wrote the model and the report, even if edges opened, 1 for a mistake in the
model or an input with nothing to draw, 2 for a wrong option or an unreadable input, and 3 if it
couldn't write the model or the report. NOTES.md has the finer rules.

## Animations

Several files are the frames of an animation. They have to have the same `f`, `l` and `p`
statements, with the same point numbers. They're trimmed together, so that any two can be blended:
something is removed or welded only if every frame allows it. A face also stays if it would show
halfway between any two frames, neighbors or not.

    tmp/meshtrim show/*.obj --grid 0.05 --out-dir small    # every frame, under its own name
    tmp/meshtrim show/*.obj --grid 0.05 --frame 2          # just frame 2, to standard output

Either way, each frame gets its report under a line such as `frame 2: show/b.obj`, and the last line
sums them up:

    all frames: largest movement 0.02, newly opened edges 6

All the frames are held in memory. A hundred with 20,000 textured triangles each take about 5
seconds, as they do one by one, and 1.6 GB. Checking the blends adds little to that, or up to about
half if nearly every face has collapsed in every frame. Rarely, a collapsed face of four or more
corners needs a blend of every two of its shapes, as when it retraces a side in two steps.

## Plain materials

A material of one color needs no texture coordinates. `--no-uv NAME` drops them from whatever is
drawn under `usemtl NAME`, and trims as if they'd never been there. Give it once for each material.

    tmp/meshtrim examples/pyramid.obj --no-uv gold    # f 1/1 2/2 5/3 becomes f 1 2 5

NAME has to be exact. If no `usemtl` has it, the command exits with 2 and writes nothing.

Frames have to stay alike, so a statement loses its texture coordinates only if every frame draws it
under a named material. If a face is `day` in one frame and `night` in another, name both.

## Limits

- Names are never continued. If the line of a `usemtl`, `mtllib`, `o`, `g`, `s` or other statement
  that's copied as text ends in a backslash, the model is refused, with or without a #.
- Blends are checked only halfway. A face that would show only at some other stage is removed, and
  the report is about the frames alone.
- A file that's cut short can still pass, as when the cut falls between lines or inside a number.
- Snapping can turn a thin face over.
- Welding can smooth a crease in a model with no normals.
- Colors that are kept in comments, such as ZBrush's `#MRGB`, go.
- The output can be larger than the input, since its indexes are positive and a grid can add digits.
- `--out` can replace the file that feeds a pipe, as in `cat a.obj | meshtrim --out a.obj`.

## Cracks that the report misses

An edge is open if just one face has it. Twins, which are faces of the input that go round the same
positions either way, count as one. The report lists each open edge of the output, unless an open
edge of the same piece of the input was snapped onto it. So it can say 0 of a cracked model, if:

- Two faces that aren't twins still share each edge of the crack. The second may be another piece's,
  or a back face that isn't an exact copy: one that lay a little apart until it was snapped, is
  split into other triangles, or repeats a corner, as `f 3 2 1 1` does behind `f 1 2 3`.
- A border of the same piece lands on the crack, as when a flap that's joined to it collapses there.
- The crack's edges were open already, as at a T-junction, and snapping only widens it.

## What's proved

Most of the proofs are about the model in memory, after its text is read and before it's written.
They cover every run that finishes, and don't rule out a panic or running out of memory. Of a
blend, they only say which faces have collapsed halfway.

An element is an `f`, `l` or `p` statement. One model counts as an animation of one frame.

Of the whole trimming, with its stages put together (src/trim.stet):

- Every index names a record of its trimmed frame.
- All the frames get the same number of each record, and the same elements with the same indexes.
- Each coordinate goes to the nearest multiple of the step, so it moves half a step at most. A tie
  goes away from 0. With no grid, nothing moves.
- An element is removed just when it has collapsed in every frame after snapping and, if it's a
  face, also halfway between every two, with each corner at the exact mean of its two positions. A
  face has collapsed if its corners lie on one straight line, or if it comes back to a corner and
  walks each stretch of its outline as often backward as forward. A line has if it's all in one
  place.
- The rest keep their order, their place among their own frame's statements such as `usemtl`, and
  the order of their corners. Each corner keeps its color or weight, and its normal.
- An element loses its texture coordinates just when every frame draws it under a material that
  `--no-uv` names. So whatever a frame draws under another material, or under none, keeps them. The
  names never change which elements survive.
- After that, a corner is dropped just when the next one has the same position and all the same
  values, in every frame. One of those equal corners always stays. In each frame where it hasn't
  collapsed, a face still has three corners that make a triangle, and a line still has two different
  positions. A face that only shows halfway still makes a triangle between two trimmed frames.
- No record is left that's unused, or equal to another in every frame. Positions are compared by
  value. Texture coordinates, normals, colors and weights are compared by the text that the reader
  makes of them. It's only tested that equal ones, such as `0.5` and `0.50`, get the same text, and
  that different ones never do.

Of what's measured for each frame's report (src/movement.stet and src/edges.stet):

- No point that the input draws with moves farther than the largest movement. The point that's named
  is one of those, and lands where the report says.
- Of faces that are twins in a frame's input, just one has its edges counted: the first that's kept,
  or the first of all if none is.
- Counted that way, the edges that are found are just the newly opened ones, as NOTES.md defines
  them. Each is there once, with the line number that the reader gave its one face. If a piece had
  no open edge, every open edge that it has after trimming is found. Not every crack has a newly
  opened edge: see "Cracks that the report misses".

Of the steps around those (src/reader.stet, src/animation.stet, src/materials.stet and
src/main.stet):

- Given the records so far, each index of a corner counts among those of its own kind, and a
  negative one counts back from the last. Reading a statement adds exactly one thing to the model,
  and never changes or moves what was read before.
- In each element that's read, every corner has texture coordinates or none has, and likewise
  normals.
- A statement such as `usemtl` is only accepted as a single line, and never ends in a backslash.
  Splitting the text into lines, and writing them out, are only tested.
- A frame matches frame 1 just when it has the same elements in the same order, with the same point
  numbers, and has texture coordinates and normals at the same corners. Otherwise the check gives
  the line of the first element that differs, or both counts if one frame just ends sooner.
- The check of the `--no-uv` names finds the first that no frame has a `usemtl` for. If there's one,
  nothing is trimmed.
- The command trims only models that it read, with the grid that it was given, and hands the writer
  only the results. A frame's report compares that frame as it was read with its own result.
- If it trims and exits with 0, it has written to at least one output, and to standard error. It's
  only tested that `--out-dir` has then saved every frame.
- It saves or prints a frame only if every input has an element. The message and exit code for one
  that has none are only tested.
- If it exits with 1 or 2, it has saved or printed no model and made no folder.

## What's checked as it runs

- The reader refuses a model in which an index names no record. The proofs start from that check.
- A grid's step has to be more than 0.
- The report knows a face by its input line. It checks that those numbers only rise, and that each
  open edge's is among them.

## What's only tested

- Reading the text: splitting it into statements, counting lines, telling which kind each statement
  is, and reading each element's corners against the records above it. Also parsing numbers, filling
  in a default weight or texture coordinate, and accepting every valid file.
- Writing the text: the indexes, each element under its material and other settings, and the digits
  of a number.
- That the point which the report names is the one that moves farthest, and that the distance is
  too large by no more than its rounding.
- That one of some twins can stand for the rest, which have the same edges. So it's only tested that
  drawing a face again never changes which edges are listed.
- The order of the records.
- That `--no-uv` changes neither the largest movement nor which edges are listed. Also that every
  NAME reaches the check and the trimming just as it was typed, and the message and exit code for an
  unknown one.
- That a frame shows what it would if trimmed alone. The rules above are proved of both runs, but
  only a test compares the two.
- Which options go together, that each FILE becomes its own frame and gets its own report, in order,
  which file each frame is written to, and that no output replaces an input.
- The report's sizes, totals and wording, and that what's written out is the model's text and the
  report's.

The whole job is compared with a plain model on generated OBJ files (src/trim.tests). Those have
fractional coordinates and steps, faces, lines and point lists, colors and weights, negative
indexes, indexes of later records, plain materials and every setting. Some are scenes of closed
solids, loose faces and twins, and some are animations of two or three frames. Others have up to five
frames, with faces that have collapsed in each. The remaining tests cover examples, very long and
extreme numbers, damaged input, large models and animations, and a crash or a power cut while
saving.
