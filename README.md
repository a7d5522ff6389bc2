# Tactile Chart Pages

`tactile` repacks a black-and-white line drawing into pages of six- or eight-dot braille cells for an embosser. It breaks pages where the fewest lines are cut, puts braille labels in clear space, and warns where lines lie too close together to feel apart.

    stet build -o tmp/tactile
    tmp/tactile example/bars.pbm --labels example/bars.labels --width 28 --height 15

The pages go to standard output ([example/bars.txt](example/bars.txt)), left to right and then top to bottom, each ending in a form feed. The report goes to standard error:

    2 pages, 2 across and 1 down
    the break before x=50 cuts 1 line
    warning: lines too close to feel apart from 80,19 to 82,30, starting on page 2

## Input
The **drawing** is a PBM file, plain (P1) or raw (P4), or `-` for standard input. Each black pixel becomes one dot, with no scaling. All positions are in pixels, as x and y from 0,0 at the top left.

The **labels** are a UTF-8 file with a line for each: the point that it names, and then its text in Unicode braille, as in `12 35 ⠠⠚⠁⠝`. Blank lines and lines that start with `#` are skipped. A label goes in the nearest clear space on the page that has its point, with a blank cell all around it. If there's none, the report lists it and says why.

| Option | Default | Meaning |
|-|-|-|
| `--width N`, `--height N` | required | Cells on a line, and lines on a page |
| `--labels FILE` | none | The labels |
| `--dots N` | 6 | Dots in a cell, 6 or 8 |
| `--format NAME` | unicode | `unicode` braille, or `brf` (Braille ASCII, six dots only) |
| `--min-fill N` | 75 | A break is allowed once a page has this percent of its width or height. 100 takes the fewest sheets |
| `--line-width N` | 4 | The most dots across that count as one cut line. Anything wider counts as several |
| `--reach N` | 4 | The most cells across, and lines up or down, from a label to its point (0 to 100) |
| `--gap N` | 2 | Warn of lines with fewer blank dots between them (1 to 10, where 1 never warns) |

It exits with 0 if all was written, even with warnings; 1 if the pages were written but some labels weren't placed; 2 for a bad option or file, with no pages written; and 3 if output was lost.

## Speed
It uses all cores, or as many as `STET_CORES` says. A raw PBM file isn't held in memory. It's read a band at a time, up to three times: to count the cuts and find crowded lines, to place the labels, and to write the pages. A plain file or a pipe is read whole.

These times are for an audit of 1,600 line charts in 32,000 by 24,000 dots, with 33,000 labels and about 50,000 warnings, on pages of 40 by 25. They were taken on four cores with AVX-512, with the input cached and the output discarded. Writing it to a file adds up to 10 ms, and with only AVX2 it takes about a third longer.

| Cells | Default gap | `--gap 4` |
|-|-|-|
| Six-dot Unicode | 31 ms, 18 MB | 44 ms, 20 MB |
| Eight-dot Unicode | 30 ms, 17 MB | 44 ms, 20 MB |
| BRF | 30 ms, 14 MB | 42 ms, 16 MB |

    python3 bench/audit.py tmp/audit
    python3 bench/measure.py tmp/tactile tmp/audit

Memory grows with the size of one row of pages, so very large paper or a very wide drawing takes more.

## What's proved
These hold for all input:
- The breaks divide the columns and lines of cells among the pages, with none left out and none on two pages. No page gets more of them than fit on the paper.
- No allowed position for a break has a lower count of cut lines than the chosen one.
- The vector code that packs a line of cells gives each cell just the dots that belong in it, each in its proper position. That leaves out the half cell at the right edge of a drawing with an odd width.
- The spot that's found for a label is within reach and wholly on the page that was searched. The cells there, and all around them, are free on that page. The search gives up only if there's no such spot.

## What's only tested
- That those parts add up: the written pages have every dot of the drawing in its place exactly once, and no others but the labels'. The tests put the pages back together and compare them with the drawing, at up to 10,000 by 10,000 dots.
- That each label is either listed as unplaced, or is whole on the page that has its point, clear of the drawing and of other labels, at the nearest spot.
- Counting the cut lines, and finding crowded ones.
- Reading the two files, and wording the report.

The counts, the warnings, the labels' spots and the pages are each compared with a plain version on generated drawings. All that's written for a whole audit is compared with checksums from the program as it was before it was tuned.

Indexes and arithmetic that aren't proved safe are checked at run time. Nothing has been tried on a real embosser.
