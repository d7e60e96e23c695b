# meshtrim

Makes an OBJ model smaller. It snaps points to a grid, welds duplicates, removes collapsed faces and
unused records, and corrects the point, texture and normal indexes.

    stet build -o tmp/meshtrim
    tmp/meshtrim examples/pyramid.obj --grid 0.1 --out tmp/small.obj

The report goes to standard error:

    points: 7 -> 5
    texture coordinates: 4 -> 3
    normals: 0 -> 0
    faces: 6 -> 5
    bytes: 481 -> 162
    largest movement: 0.02, from (0.5 0.02 0) to (0.5 0 0)
    newly opened edges: 3
      (1 0 0) to (0.5 0 0), of the face on input line 14
      (0 0 0) to (0.5 0 0), of the face on input line 15
      (0 0 0) to (1 0 0), of the face on input line 19

With no file it reads standard input, and with no `--out` it writes to standard output. With no
`--grid` nothing moves, and only exact duplicates weld. All arithmetic is exact, in decimal. A model
with a million textured triangles takes about 6 seconds and 1 GB of memory.

It exits with 0 if it wrote the model, even if edges opened, 1 for a mistake in the model, 2 for a
wrong option or an unreadable input, and 3 if it couldn't write. NOTES.md has the finer rules.

## What's proved

These are about the stages that work on the model in memory.

- Every index of the model that's handed to the writer names one of its records.
- Welding leaves each corner with the same position, color, texture coordinates and normal.
- No record is left that's unused, or equal to another.
- Each snapped coordinate is a multiple of the step, at most half a step from where it was.
- Just the faces that are judged collapsed are removed. The rest keep their order, their place among
  the `usemtl` statements and the order of their corners. A corner is dropped only if the next one
  has the same texture coordinates.
- Given how many records have been read, a negative index counts back from the last of them.

## What's only tested

- Reading and writing the text. That includes counting the records above a line, giving equal
  numbers one spelling, and printing each face under its material.
- Judging which faces have collapsed, and which corners repeat.
- The report's largest movement and newly opened edges.

Those are compared with a plain model on generated OBJ files, as well as tested by example. Other
tests cover damaged input, large models, and a crash or a power cut while saving.
