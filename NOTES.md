# Notes

## Open questions
SPEC.md leaves these open. Each is followed by what the program does today.

- **Which positions are allowed for a break?** Those between two cells that leave the page before the break no larger than the paper, and at least `--min-fill` percent of it. A break runs straight across the whole drawing, so that the sheets can be laid side by side. Breaks are chosen one at a time, from the left and from the top, so a better break can cost another sheet.
- **What is one line, in a drawing that has only dots?** Each place where a run of dots on one side of a break touches a run on the other. A contact longer than `--line-width` counts as one line for each such width or part of one. Otherwise splitting a thick axis down its length, with all that crosses it, would count as a single cut.
- **When are two lines separate, and too close?** When fewer than `--gap` blank dots lie between them, and they don't join nearby. Two bars that stand on the same axis are still separate further up. But a mesh or a cross-hatching, whose lines join every few dots, gets no warning however fine it is. The alternative is to warn of every narrow space, even between lines that join.
- **May a raw file be rewritten during a run?** A change to its size or modification time is caught. One that keeps both isn't, and the pages can then mix two drawings. Piping the file in avoids that. The alternatives are to hold every file in memory, or to checksum each pass over it.

## Rules that must always hold
1. Every dot of my drawing is in its proper position on exactly one page, and no page is larger than my paper.
2. A label never overwrites or touches the drawing or another label on its page.
3. A label is never split: all of it is on the page that has its point.
4. No label goes missing unnoticed: it's on a page, or it's listed as unplaced.
5. Each break cuts the fewest lines among the positions allowed for it.
6. I'm warned wherever separate lines lie too close together to feel apart. Asking for a wider gap never loses a warning.
7. A damaged file is refused, and never embossed as some other chart.
8. A label is never put across a line from the point that it names.
9. A label whose point is in the drawing is unplaced only if no clear spot within reach is on its point's side.

## Other rules
- Of two breaks that cut equally few lines, the later one is chosen.
- Labels are placed after the breaks are chosen, in the file's order, and each on one line.
- A label's distance is counted in cells. Of equally near spots it takes the one most centered on its point, then the highest, and then the leftmost.
- Other labels never block the route from a point to its label, and the paper beyond the drawing is blank.
- An unplaced label takes no space. Its reason is "across a line" only if there was a clear spot within reach when its turn came.
- On the last column and row of pages, a label may use the paper beyond the drawing. The paper beyond a break stays blank.
- A label needs no margin at the edge of its page.
- A label whose point is outside the drawing is listed as unplaced. One that has no dots, has anything but braille and spaces, or uses dot 7 or 8 in six-dot cells makes the file bad.
- The labels' lines end in LF or CR LF. A comment with another kind of line break inside it, such as a lone CR, makes the file bad, since it could hide labels.
- Lines join "nearby" if a path of dots links them within twice the distance from the dot in question to the other line's. So a narrow fork gets a warning, and so does a dashed line with gaps that are too small. Lines that touch are one line.
- Crowded dots within `--gap` of each other share one warning, even across a page break.
- A blank page is still written, as one empty line, so that the sheets form a full grid. Blank cells at the end of a line, and blank lines at the end of a page, are left out.
- Lines end in LF in Unicode, and in CR LF in BRF.
- A PBM file has just one picture, of at least 1 by 1. A raw one is refused if any byte follows its pixels.
- Neither file has a checksum, so damage that leaves it well formed, such as a changed pixel or labels cut off after a whole cell, can't be seen.
- A raw file whose size or modification time changes during a run is refused. If the report has been printed by then, the pages stop short and the exit code is 3.
- An option that's given twice is refused.
- The whole report is printed before the first page.
- If the report can't be written, the pages still are, and the exit code is 3.
