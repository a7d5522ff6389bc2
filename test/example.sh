#!/bin/sh
# Runs README.md's examples, and compares all that they write.
set -e
example="$(dirname "$0")/../example"

"$PROGRAM" "$example/bars.pbm" --labels "$example/bars.labels" --width 28 --height 15 >pages 2>report
cmp pages "$example/bars.txt"
diff - report <<'END'
2 pages, 2 across and 1 down
the break before x=50 cuts 1 line
warning: lines too close to feel apart from 80,19 to 82,30, starting on page 2
END

# If the warning can't be written, the pages still are, and the exit code says that output was lost.
code=0
"$PROGRAM" "$example/bars.pbm" --labels "$example/bars.labels" --width 28 --height 15 >pages 2>/dev/full || code=$?
test "$code" = 3
cmp pages "$example/bars.txt"

"$PROGRAM" "$example/segments.pbm" --labels "$example/segments.labels" --width 16 --height 5 --keys >pages 2>report
cmp pages "$example/segments.txt"
diff - report <<'END'
1 page, 1 across and 1 down, and 1 key page
keyed label ⠠⠋⠕⠉⠥⠎⠀⠕⠗⠙⠑⠗ (line 1, at 6,7): ⠅⠁ on page 1
END

"$PROGRAM" "$example/segments.pbm" --labels "$example/segments.labels" --width 16 --height 7 --keys --numbers >pages 2>numbered_report
cmp pages "$example/numbered.txt"
cmp report numbered_report
