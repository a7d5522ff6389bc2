# Notes

## Open questions
None.

## Rules that must always hold
1. Every dot of my drawing is in its proper position on exactly one page, and no page is larger than my paper.
2. A label or a key never overwrites or touches the drawing, or another label or key on its page, or the page's number.
3. A label is never split: all of it, or all of its key, is on the page that has its point, and all of an entry is on one key page.
4. No label goes missing unnoticed: it's embossed in full, or keyed, or listed as unplaced.
5. Each break cuts the fewest lines among the positions allowed for it.
6. I'm warned wherever separate lines lie too close together to feel apart. Asking for a wider gap never loses a warning.
7. A damaged file is refused, and never embossed as some other chart.
8. A label or a key is never put across a line from the point that it names.
9. A label whose point is in the drawing is keyed or unplaced only if it has no spot that may be used: one that's clear, within reach, on its point's side and allowed by rule 13. With `--keys`, it's unplaced only if its key has no such spot either, or it's too long for a key page.
10. Each key on the drawing has exactly one entry, with all of its label's words, and each entry's key is on the drawing.
11. Asking for keys never moves or loses anything that's embossed without them.
12. A sheet's number is whole, and is the one that the report uses for that page.
13. A label or a key is never nearer to another label's point on its page than to its own.
14. With `--numbers`, no label or key on the drawing covers or touches the cells meant for its page's number, if that fits the paper.

## Other rules
- A break is allowed between two cells if it leaves the page before it no larger than the paper, and at least `--min-fill` percent of it. It runs straight across the whole drawing, so that the sheets can be laid side by side.
- Breaks are chosen one at a time, from the left and from the top, so a better break can cost another sheet.
- A break cuts one line at each place where a run of dots on one side touches a run on the other. A contact longer than `--line-width` counts as one line for each such width or part of one.
- Of two breaks that cut equally few lines, the later one is chosen.
- Labels are placed after the breaks are chosen, in the file's order, and each on one line.
- Of equally near spots a label takes the one most centered on its point, then the highest, and then the leftmost.
- Other labels never block the route from a point to its label, and the paper beyond the drawing is blank.
- An unplaced label takes no space. Its reason is "across a line" only if there was a clear spot within reach when its turn came, and "nearer to another label's point" only if one of those was on its side.
- On the last column and row of pages, a label may use the paper beyond the drawing. The paper beyond a break stays blank.
- A label needs no margin at the edge of its page.
- A label whose point is outside the drawing is listed as unplaced. One that has no dots, has anything but braille and spaces, or uses dot 7 or 8 in six-dot cells makes the file bad.
- A label that's too long for a key page still counts as trying for a key when the keys' length is chosen, and so does one that's no longer than a key.
- A key is skipped only if a word has exactly its cells. A capital sign or punctuation makes it another word, here and when texts are compared.
- The report shows a keyed label with all the blanks inside it, though its entry has just one between words.
- Numbers get their cells before any label is placed, so those aren't clear space, even just beyond a break. They block no route.
- An entry may share a key page's last line with the number, if a blank cell is left between them. Otherwise it starts the next page. If it fills a page by itself and still leaves no room, that page goes without its number, and the report lists it.
- A number that's wider than the paper is reported as that, whatever is in the corner. Pages without numbers are in one list, whatever their reasons.
- A comment with a line break inside it that isn't LF or CR LF, such as a lone CR, makes the file bad, since it could hide labels.
- Two lines are too close if fewer than `--gap` blank dots lie between them, and they don't join nearby. Two bars that stand on the same axis are still separate further up.
- Lines join "nearby" if a path of dots links them within twice the distance from the dot in question to the other line's. So a narrow fork gets a warning, and so does a dashed line with gaps that are too small. Lines that touch are one line.
- Crowded dots within `--gap` of each other share one warning, even across a page break.
- A blank page is still written, as one empty line if it has no number, so that the sheets form a full grid. Blank cells at the end of a line, and blank lines at the end of a page, are left out.
- Lines end in LF in Unicode, and in CR LF in BRF.
- A PBM file has just one picture, of at least 1 by 1. A raw one is refused if any byte follows its pixels.
- Neither file has a checksum, so damage that leaves it well formed, such as a changed pixel or cell, can't be seen.
- A raw file whose size or modification time changes during a run is refused. If the report has been printed by then, the pages stop short and the exit code is 3.
- An option that's given twice is refused.
- The whole report is printed before the first page.
- If the report can't be written, the pages still are, and the exit code is 3.
