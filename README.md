# Tactile Chart Pages

`tactile` repacks a black-and-white line drawing into pages of six- or eight-dot braille cells for an embosser. It breaks pages where the fewest lines are cut, puts braille labels in clear space, and warns where lines lie too close together to feel apart.

    stet build -o tmp/tactile
    tmp/tactile example/bars.pbm --labels example/bars.labels --width 28 --height 15

The pages go to standard output ([example/bars.txt](example/bars.txt)), left to right and then top to bottom, each ending in a form feed. The report goes to standard error:

    2 pages, 2 across and 1 down
    the break before x=50 cuts 1 line
    warning: lines too close to feel apart from 80,19 to 82,30, starting on page 2

## Input
The **drawing** is a PBM file, plain (P1) or raw (P4), or `-` for standard input. Each black pixel becomes one dot, with no scaling. All positions are in pixels, as x and y from 0,0 at the top left.

The **labels** are a UTF-8 file with a line for each: the point that it names, and then its text in Unicode braille, as in `12 35 ⠠⠚⠁⠝`. Blank lines and lines that start with `#` are skipped. A label goes in the nearest clear space on the page that has its point, with a blank cell all around it. If there's none, the report lists it and says why.

| Option | Default | Meaning |
|-|-|-|
| `--width N`, `--height N` | required | Cells on a line, and lines on a page |
| `--labels FILE` | none | The labels |
| `--dots N` | 6 | Dots in a cell, 6 or 8 |
| `--format NAME` | unicode | `unicode` braille, or `brf` (Braille ASCII, six dots only) |
| `--min-fill N` | 75 | A break is allowed once a page has this percent of its width or height. 100 takes the fewest sheets |
| `--line-width N` | 4 | The most dots across that count as one cut line. Anything wider counts as several |
| `--reach N` | 4 | The most cells across, and lines up or down, from a label to its point (0 to 100) |
| `--gap N` | 2 | Warn of lines with fewer blank dots between them (1 to 10, where 1 never warns) |

It exits with 0 if all was written, even with warnings; 1 if the pages were written but some labels weren't placed; 2 for a bad option or file, with no pages written; and 3 if output was lost.

## What's proved
These hold for every drawing, page size and set of labels, of the pages as they're laid out in memory:
- Every dot of the drawing is in its proper cell and position on exactly one page, and the pages have no other dots but the labels'. That covers the vector code that packs the cells.
- No page is larger than the paper.
- A label takes only cells that have no part of the drawing or of another label.
- Each label is either marked as unplaced, or is whole on the page that has its point, and crosses no break.
- The search for a label's spot gives up only if no spot within reach passes the test for clear space.
- No allowed position for a break has a lower count of cut lines than the chosen one.

## What's only tested
- Counting the cut lines, and finding crowded ones. Both are compared with plain versions on generated drawings.
- The test for clear space, with its blank margin, and that the nearest spot is chosen.
- Reading the two files, writing the pages and wording the report. The tests put the written pages back together and compare them with the drawing, at up to 10,000 by 10,000 dots.

Indexes and arithmetic that aren't proved safe are checked at run time. Nothing has been tried on a real embosser.
