# meshtrim

meshtrim makes a 3D model in the OBJ format smaller, for demos and other programs where every byte
counts. It snaps points to a grid, welds duplicates, removes collapsed faces and unused records, and
corrects the indexes. Then it reports how far the points moved, and which edges were opened.

## Trimming a model

Build the program, and try it on the example:

    stet build -o tmp/meshtrim
    tmp/meshtrim examples/pyramid.obj --grid 0.1 --out tmp/small.obj

The report goes to standard error:

    points: 7 -> 5
    texture coordinates: 4 -> 3
    normals: 0 -> 0
    faces: 6 -> 5
    bytes: 481 -> 162
    largest movement: 0.02, from (0.5 0.02 0) to (0.5 0 0)
    newly opened edges: 3
      (1 0 0) to (0.5 0 0), of the face on input line 14
      (0 0 0) to (0.5 0 0), of the face on input line 15
      (0 0 0) to (1 0 0), of the face on input line 19

Here snapping flattened a thin face, and removing it left a crack with three edges. A face has
*collapsed* if its corners lie on one straight line, or if its outline only retraces itself. A line
has collapsed if it's all in one place.

With no file the program reads standard input, and with no `--out` it writes to standard output.
With no `--grid` nothing moves, and only exact duplicates weld. All arithmetic is exact, in decimal.
A model with a million textured triangles takes about 6 seconds and 1 GB of memory.

It exits with 0 if it wrote the model and the report, even if edges opened. It exits with 1 for a
mistake in the model or an input with nothing to draw, with 2 for a wrong option or an unreadable
input, and with 3 if it couldn't write the model or the report. NOTES.md has the finer rules.

## Animations

Several files are the frames of an animation, numbered from 1. They have to have the same `f`, `l`
and `p` statements in the same order, with the same point numbers. They're trimmed together, so that
any two can be blended: something is removed or welded only if every frame allows it. A face also
stays if it would be visible halfway between any two frames, neighbors or not.

The first of these commands saves every frame in tmp/small, under its own file name. The second
prints just frame 2.

    tmp/meshtrim examples/show/*.obj --grid 0.05 --out-dir tmp/small
    tmp/meshtrim examples/show/*.obj --grid 0.05 --frame 2

Either way, every frame gets its report under a line such as `frame 2: examples/show/b.obj`, and the
last line sums them up:

    all frames: largest movement 0.02, newly opened edges 6

All the frames are held in memory. A hundred with 20,000 textured triangles each take about 5
seconds and 1.6 GB, or up to about half as long again if nearly every face has collapsed in every
frame. Rarely, a collapsed face of four or more corners is slower, since it has to be checked
between every two of its shapes.

## Plain materials

A material of one color needs no texture coordinates. `--no-uv NAME` drops them from whatever is
drawn under `usemtl NAME`, and trims as if they'd never been there. Give it once for each material.
This command writes `f 1 2 5` in place of `f 1/1 2/2 5/3`:

    tmp/meshtrim examples/pyramid.obj --no-uv gold

NAME has to be exact. If no `usemtl` has it, the command exits with 2 and writes nothing.

Frames have to stay alike, so a statement loses its texture coordinates only if every frame draws it
under a named material. If a face is `day` in one frame and `night` in another, name both.

## Limits

- Names are never continued. If the line of a `usemtl`, `mtllib`, `o`, `g`, `s` or other statement
  that's copied as text ends in a backslash, the model is refused, with or without a #.
- Blends are checked only halfway. A face that would be visible only at some other stage is removed,
  and the report is about the frames alone.
- A file that's cut short can still pass, as when the cut falls between lines or inside a number.
- Snapping can turn a thin face over.
- Welding can smooth a crease in a model with no normals.
- Colors that are kept in comments, such as ZBrush's `#MRGB`, are lost.
- The output can be larger than the input, since its indexes are positive and a grid can add digits.
- `--out` can replace the file that feeds a pipe, as in `cat a.obj | meshtrim --out a.obj`.

## Cracks that the report misses

An edge is *open* if just one face has it. *Twins* are faces of the input that go round the same
positions, in either direction, and they count as one face. A *piece* is a set of the input's faces
that are joined by shared edges, directly or through other faces.

The report lists each open edge of the output as *newly opened*, unless an open edge of the same
piece was snapped onto it. So a border that only moves isn't listed. But the report can also say 0
of a cracked model, in these cases:

- Two faces that aren't twins still share each edge of the crack. The second may be another piece's,
  or a back face that isn't an exact copy: one that lay a little apart until it was snapped, is
  split into other triangles, or repeats a corner, as `f 3 2 1 1` does behind `f 1 2 3`.
- A border of the same piece lands on the crack, as when a flap that's joined to it collapses there.
- The crack's edges were open already, as at a T-junction, and snapping only widens it.

## What's proved

These rules are proved of the model in memory, after its text is read and before it's written. They
hold for every run that finishes, and don't rule out a crash or running out of memory.

- Every index names a record, and no record is left that's unused or equals another in every frame.
  This starts from a check, made on every run, that each of the input's indexes names a record.
- Each coordinate goes to the nearest multiple of the grid's step. With no grid, nothing moves.
- After snapping, a face or a line is removed just when it has collapsed in every frame and, if it's
  a face, also halfway between every two. The rest keep their order, and their place among
  statements such as `usemtl`.
- Corners keep their order, colors and normals, and one is dropped only if it repeats the next.
- Texture coordinates are lost only where every frame uses a material that `--no-uv` names.
- All the frames get the same number of each record, and the same `f`, `l` and `p` statements.
- No point that's drawn moves farther than the largest movement that's found for the report.
- The edges that are found for the report are just the newly opened ones, each once, with one of
  each set of twins standing for the rest.

It's also proved that a run writes no model if it exits with 1 or 2, or if an input has nothing to
draw.

## What's only tested

These rules have tests, but no proof.

- The text is read and written correctly, down to the digits of each number and the material above
  each face. Only a few of the reader's steps are proved.
- Texture coordinates, normals and colors count as equal just when their values are, as `0.5` and
  `0.50` do.
- The records keep their order.
- The report prints what was found, with the right sizes and totals. Its largest movement names the
  point that moved farthest, and is too large by no more than its rounding.
- Drawing a face again never changes which edges are listed. Nor does `--no-uv`, which doesn't
  change the largest movement either.
- A frame shows what it would if it were trimmed alone.
- Wrong options are refused with the right message, each frame goes to the right file, and no output
  replaces an input.

The tests compare the whole job with a slow, plain model, on generated models and animations. They
also try extreme numbers, damaged input, large models, and a crash or a power cut while saving. To
run the proofs and the tests, use `stet prove` and `stet test --scripts`.
