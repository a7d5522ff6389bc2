# Notes

## Rules that must always hold
1. Every dot of my drawing is in its proper position on exactly one page, and no page is larger than my paper.
2. A label or a key never overwrites or touches the drawing, or another label or key on its page. With `--numbers`, it also keeps off the cells meant for its page's number and those around them, if that number fits the paper, even where it's left out.
3. A label is never split: all of it, or all of its key, is on the page that has its point, and all of an entry is on one key page.
4. A label or a key is never put across a line from the point that it names, or nearer to another label's point on its page than to its own.
5. No label goes missing unnoticed: it's embossed in full, or keyed, or listed as unplaced.
6. A label whose point is in the drawing is keyed or unplaced only if it has no spot within reach that rules 2 to 4 allow. With `--keys`, it's unplaced only if its key has no such spot either, or it's too long for a key page.
7. Each key on the drawing has exactly one entry, with all of its label's words, and each entry's key is on the drawing.
8. Asking for keys never moves or loses anything that's embossed without them.
9. A sheet's number is whole, and is the one that the report uses for that page.
10. Each break cuts the fewest lines among the positions allowed for it.
11. I'm warned wherever separate lines lie too close together to feel apart. Asking for a wider gap never loses a warning.
12. A damaged file is refused, and never embossed as some other chart.

## Other rules

### Input
- An option that's given twice is refused.
- A PBM file has just one picture, of at least 1 by 1. A raw one is refused if any byte follows its pixels.
- A file of labels is bad if a label has no dots, has anything but braille and spaces, or uses dot 7 or 8 in six-dot cells. So is one whose comment has a line break inside it that isn't LF or CR LF, such as a lone CR, since that could hide labels.
- Neither file has a checksum, so damage that leaves it well formed, such as a changed pixel or cell, can't be seen.

### Breaks
- A break falls between two cells, and runs straight across the whole drawing, so that the sheets can be laid side by side.
- Breaks are chosen from the left and from the top, so a better break can cost another sheet.
- A break cuts one line at each place where a run of dots on one side touches a run on the other. A contact longer than `--line-width` counts as one line for each such width or part of one.

### Labels
- Labels are placed after the breaks are chosen and the numbers get their cells, in the file's order, and each on one line.
- Of equally near spots a label takes the one most centered on its point, then the highest, and then the leftmost.
- On the last column and row of pages, a label may use the paper beyond the drawing. It keeps a cell away from a number even if that's just beyond a break.
- Only the drawing blocks the route from a point to its label. Other labels, numbers and the paper beyond the drawing don't.
- An unplaced label takes no space. Its reason is "across a line" only if there was a clear spot within reach when its turn came, and "nearer to another label's point" only if one of those was on its side.

### Keys and page numbers
- A label that's too long for a key page still counts as trying for a key when the keys' length is chosen, and so does one that's no longer than a key.
- A key is skipped only if a word has exactly its cells. A capital sign or punctuation makes it another word, here and when texts are compared.
- An entry has one blank between words, though the report shows its label with all the blanks inside it.
- An entry may share a key page's last line with the number, if a blank cell is left between them.
- A number that's wider than the paper is reported as that, whatever is in the corner. Pages without numbers are in one list, whatever their reasons.

### Warnings
- Lines join "nearby" if a path of dots links them within twice the distance from the dot in question to the other line's. So two bars that stand on the same axis are still separate further up. A narrow fork gets a warning, and so does a dashed line with gaps that are too small. Lines that touch are one line.
- Crowded dots within `--gap` of each other share one warning, even across a page break.

### Output
- A blank page is still written, as one empty line if it has no number, so that the sheets form a full grid. Blank cells at the end of a line, and blank lines at the end of a page, are left out.
- Lines end in LF in Unicode, and in CR LF in BRF.
- The whole report is printed before the first page. If it can't be written, the pages still are, and the exit code is 3.
- If a raw file is found to have changed once the report has been printed, the pages stop short and the exit code is 3.
