#!/bin/sh
# Trims large models with the built program, $PROGRAM, which would hang if a stage were quadratic.
set -eu

expect_line() {
  grep -qxF -- "$1" report || { echo "expected '$1', but got: $(head report)"; exit 1; }
}

# A sheet of 400 by 400 quads, each with its own four points. A grid of 2 leaves 200 by 200.
awk 'BEGIN {
  print "vt 0 0\nvt 1 0\nvt 1 1\nvt 0 1"
  for (x = 0; x < 400; x++) for (y = 0; y < 400; y++) {
    print "v", x, y, "0.5\nv", x + 1, y, "0.5\nv", x + 1, y + 1, "0.5\nv", x, y + 1, "0.5"
    print "vn 0 0 1\nf -4/1/-1 -3/2/-1 -2/3/-1 -1/4/-1"
  }
}' > sheet.obj
"$PROGRAM" sheet.obj --grid 2 > trimmed.obj 2> report
expect_line 'points: 640000 -> 40401'
expect_line 'texture coordinates: 4 -> 4'
expect_line 'normals: 160000 -> 1'
expect_line 'faces: 160000 -> 40000'
expect_line 'largest movement: 1.5, from (1 1 0.5) to (2 2 0)'
expect_line 'newly opened edges: 0'

"$PROGRAM" trimmed.obj --grid 2 > again.obj 2> report
cmp trimmed.obj again.obj

# One face with 100,000 corners on continued lines, after as many materials.
awk 'BEGIN {
  for (i = 0; i < 100000; i++) print "v", i, i % 2, "0\nusemtl m" i
  print "f \\"
  for (i = 1; i <= 100000; i++) print i, "\\"
  print 1
}' > polygon.obj
"$PROGRAM" polygon.obj > trimmed.obj 2> report
expect_line 'faces: 1 -> 1'
test "$(grep usemtl trimmed.obj)" = 'usemtl m99999'

# 200,000 lines, each in its own group, so that most are a long way from their material.
awk 'BEGIN {
  print "v 0 0 0\nv 1 0 0\nusemtl wire"
  for (i = 0; i < 200000; i++) print "g part" i "\nvt", i, "0\nl 1/-1 2/-1"
  print "usemtl logo\nl 1/1 2/2"
}' > wires.obj
timeout 60 "$PROGRAM" wires.obj --no-uv wire > trimmed.obj 2> report
expect_line 'texture coordinates: 200000 -> 2'
test "$(grep -cx 'l 1 2' trimmed.obj)" = 200000

# A star of 30,000 spikes with no width, each of which has an extra corner on its way back.
awk 'BEGIN {
  print "v 0 0 0"
  for (i = 1; i <= 30000; i++) print "v", 2 * i, "2 0\nv", i, "1 0"
  printf "f"
  for (i = 1; i <= 30000; i++) printf " 1 %d %d", 2 * i, 2 * i + 1
}' > star.obj
"$PROGRAM" star.obj > trimmed.obj 2> report
expect_line 'faces: 1 -> 0'

# 20,000 closed pyramids, each with a sliver that flattens and opens three edges. All are listed.
awk 'BEGIN {
  for (i = 0; i < 20000; i++) {
    x = 10 * i
    print "v", x, "0 0\nv", x + 4, "0 0\nv", x, "4 0\nv", x, "0 4\nv", x + 2, "0.1 0"
    print "f -5 -1 -4\nf -4 -1 -3\nf -3 -1 -5\nf -5 -4 -2\nf -4 -3 -2\nf -3 -5 -2"
  }
}' > pyramids.obj
"$PROGRAM" pyramids.obj --grid 1 > trimmed.obj 2> report
expect_line 'newly opened edges: 60000'
expect_line '  (199990 0 0) to (199994 0 0), of the face on input line 219998'
test "$(grep -c 'of the face on input line' report)" = 60000

# Drawing each of their faces again, the other way round, changes nothing in that list.
sed -n '/^newly/,$p' report > one_sided
awk '/^v/ { points++ } /^f/ { print "f", points + 1 + $4, points + 1 + $3, points + 1 + $2 }' \
  pyramids.obj > backs.obj
cat pyramids.obj backs.obj | "$PROGRAM" --grid 1 > trimmed.obj 2> report
sed -n '/^newly/,$p' report | cmp one_sided -

# Nor does a loose decal under each sliver.
awk 'BEGIN {
  for (x = 0; x < 200000; x += 10) {
    print "v", x, "0 -0.1\nv", x + 2, "0.1 -0.1\nv", x + 4, "0 -0.1\nf -3 -2 -1"
  }
}' > decals.obj
cat pyramids.obj decals.obj | "$PROGRAM" --grid 1 > trimmed.obj 2> report
sed -n '/^newly/,$p' report | cmp one_sided -

# Twins of 600,000 corners beside a sliver. Nearly every start looks the same for a long way.
awk 'BEGIN {
  print "v 0 0 0\nv 4 0 0\nv 0 4 0\nv 0 0 4\nv 2 0.1 0\nf 1 5 2"
  printf "f"
  for (i = 0; i < 200000; i++) printf " 1 2 3%s", i == 70000 ? " 4" : ""
  printf "\nf"
  for (i = 0; i < 200000; i++) printf " 3 2 1%s", i == 150000 ? " 4" : ""
}' > laps.obj
timeout 60 "$PROGRAM" laps.obj --grid 1 > trimmed.obj 2> report
expect_line 'newly opened edges: 1'
expect_line '  (0 0 0) to (4 0 0), of the face on input line 7'

# One number of a million digits is refused, and not worked on for minutes.
awk 'BEGIN { printf "v 0."; for (i = 0; i < 1000000; i++) printf "3"; print " 0 0\np 1" }' > long.obj
timeout 20 "$PROGRAM" long.obj --grid 1 > trimmed.obj 2> report || test $? = 1
grep -q 'line 1: expected a decimal number' report

# A hundred frames of 20,000 triangles. A grid of 2 collapses three in four of them, but in each
# frame a ridge lifts a different row of points, so that half of them are needed in some frame.
mkdir frames
awk 'BEGIN {
  for (frame = 1; frame <= 100; frame++) {
    file = sprintf("frames/%03d.obj", frame)
    for (x = 0; x <= 100; x++) for (y = 0; y <= 100; y++) {
      print "v", x, y, (x == frame ? 4 : 0) > file
    }

    for (x = 0; x < 100; x++) for (y = 0; y < 100; y++) {
      at = 101 * x + y + 1
      print "f", at, at + 101, at + 1 "\nf", at + 1, at + 101, at + 102 > file
    }

    close(file)
  }
}'
timeout 60 "$PROGRAM" frames/*.obj --grid 2 --out-dir small 2> report
expect_line 'frame 100: frames/100.obj'
test "$(grep -cx 'points: 10201 -> 5151' report)" = 100
test "$(grep -cx 'faces: 20000 -> 10000' report)" = 100

grep '^f' small/001.obj > faces
for frame in small/*.obj; do grep '^f' "$frame" | cmp faces -; done

# A hundred frames of 20,000 faces that have collapsed in each, and have another form in each.
# Trying every two frames would take minutes. Only the last kind of face shows in a blend, and only
# in a blend with frame 99.
mkdir slivers
awk 'BEGIN {
  for (frame = 1; frame <= 100; frame++) {
    file = sprintf("slivers/%03d.obj", frame)
    for (z = 0; z < 4000; z++) {
      print "v 0 0", z "\nv", frame, "0", z "\nv 200 0", z > file
      print "v", frame, "1", z "\nv", 2 * frame, "2", z > file
      print "v", (frame == 99 ? 0 : frame), (frame == 99), z "\nv", (frame == 100), "0", z > file

      # Sliding along a line, turning, pinched, folded and late to become visible.
      print "f -7 -6 -5\nf -7 -4 -3\nf -7 -4 -4\nf -7 -5 -7 -4 -4\nf -7 -2 -1" > file
    }

    close(file)
  }
}'
timeout 60 "$PROGRAM" slivers/*.obj --grid 1 --frame 1 > trimmed.obj 2> report
test "$(grep -cx 'faces: 20000 -> 4000' report)" = 100
