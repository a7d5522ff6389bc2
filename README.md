# Tactile Chart Pages

`tactile` repacks a black-and-white line drawing into pages of six- or eight-dot braille cells for an embosser. It breaks pages where the fewest lines are cut, puts braille labels in clear space, and warns where lines lie too close together to feel apart.

    stet build -o tmp/tactile
    tmp/tactile example/bars.pbm --labels example/bars.labels --width 28 --height 15

The pages go to standard output ([example/bars.txt](example/bars.txt)), left to right and then top to bottom, each ending in a form feed. The report goes to standard error:

    2 pages, 2 across and 1 down
    the break before x=50 cuts 1 line
    warning: lines too close to feel apart from 80,19 to 82,30, starting on page 2

## Input
The **drawing** is a PBM file, plain (P1) or raw (P4), or `-` for standard input. Each black pixel becomes one dot, with no scaling. All positions are in pixels, as x and y from 0,0 at the top left.

A raw file is refused if its size or modification time changes during a run. A change that keeps both may go unnoticed, and mix two drawings. Piping the file in avoids this, as in `cat chart.pbm | tmp/tactile - --width 40 --height 25`. Redirecting it with `<` doesn't.

The **labels** are a UTF-8 file with a line for each: the point that it names, and then its text in Unicode braille, as in `12 35 ⠠⠚⠁⠝`. Blank cells and spaces at a label's ends are dropped, in the report too, and those inside it stay. Blank lines and lines that start with `#` are skipped. Every line has to end in LF or CR LF, even the last, so that a file that's cut short is refused.

A label goes in the nearest clear space on its point's side of the lines, on the page that has its point, with a blank cell all around it. If there's none, the report lists it and says why:

    unplaced label ⠼⠑ (line 1, at 7,3): all the clear space within reach is across a line from its point

Two routes lead from the point to the nearest pixel of the label's cells. One goes across and then up or down, and the other goes up or down first. The label is on the point's **side** if at least one of them never steps from a blank pixel onto a dot of the drawing.

So a point that's on a line doesn't choose a side. Its label may leave that line on either side, however thick it is, or follow it first, but may not then cross another. **To choose the side, put the point beside the line.**

A label is never **nearer to another label's point** on its page than to its own, though a tie is allowed. The distance is from the point's cell to the label's nearest cell: cells across squared, plus lines up or down squared. Every point inside the drawing counts, wherever its label comes in the file, and whether or not that's placed. So where points are close together, a label may go further off, or be listed:

    unplaced label ⠼⠑ (line 1, at 5,3): all the clear space on its side is nearer to another label's point

| Option | Default | Meaning |
|-|-|-|
| `--width N`, `--height N` | required | Cells on a line, and lines on a page |
| `--labels FILE` | none | The labels |
| `--dots N` | 6 | Dots in a cell, 6 or 8 |
| `--format NAME` | unicode | `unicode` braille, or `brf` (Braille ASCII, six dots only) |
| `--min-fill N` | 75 | A break is allowed once a page has this percent of its width or height. 100 takes the fewest sheets |
| `--line-width N` | 4 | The most dots across that count as one cut line. Anything wider counts as several |
| `--reach N` | 4 | The most cells across, and lines up or down, from a label to its point (0 to 100) |
| `--gap N` | 2 | Warn of lines with fewer blank dots between them (1 to 10, where 1 never warns) |
| `--keys` | off | Give a short key to a label that doesn't fit, and add key pages |
| `--numbers` | off | Put a braille page number at the bottom right of each sheet, on paper of up to 10,000 by 10,000 |

It exits with 0 if all was written, even with warnings; 1 if the pages were written but some labels were neither placed nor keyed; 2 for a bad option or file, with no pages written; and 3 if output was lost. If the pages' reader closes its pipe, SIGPIPE ends it, which a shell shows as 141.

## Keys
With `--keys`, a label that doesn't fit gets two letters in its place, and a key page after the drawing explains them.

    tmp/tactile example/segments.pbm --labels example/segments.labels --width 16 --height 5 --keys

That writes these two pages:

    ⠏⠉⠉⠉⠉⠉⠹⠉⠉⠉⠉⠉⠉⠹
    ⠇⠀⠀⠀⠀⠀⠸⠀⠀⠀⠀⠀⠀⠸
    ⠇⠀⠅⠁⠀⠀⠸⠀⠀⠼⠑⠀⠀⠸
    ⠇⠀⠀⠀⠀⠀⠸⠀⠀⠀⠀⠀⠀⠸
    ⠧⠤⠤⠤⠤⠤⠼⠤⠤⠤⠤⠤⠤⠼

    ⠠⠅⠑⠽
    ⠅⠁⠀⠠⠋⠕⠉⠥⠎⠀⠕⠗⠙⠑⠗

The report counts the key pages, and lists the keyed labels between the warnings and the unplaced ones:

    1 page, 1 across and 1 down, and 1 key page
    keyed label ⠠⠋⠕⠉⠥⠎⠀⠕⠗⠙⠑⠗ (line 1, at 6,7): ⠅⠁ on page 1

All labels are first placed in full. Those left over, whose points are in the drawing, then try for a key in the file's order, by the same rules. Labels with the same words in the same order have the same text, and share a key.

The keys run ka, kb, … kz, la, … zz in reading order, skipping any that's a word of a label. If that leaves too few for the texts that try for one, all of the run's keys have three letters, or more.

A key may happen to read as a word, such as "kg" or "no", or as a contraction. Those stay in use, since the program can't know the reader's language or braille code.

A key's entry is wrapped between words, and is never split between pages. If it wouldn't fit on a key page of its own, the label is unplaced because "it's too long for a key page". If a key finds no spot, the reason given is the key's.

## Page numbers
With `--numbers`, each sheet gets the number that the report uses for it, so that a dropped pile can be put back in order. Blank pages and key pages get one too.

    tmp/tactile example/segments.pbm --labels example/segments.labels --width 16 --height 7 --keys --numbers

This is the first of those pages ([example/numbered.txt](example/numbered.txt)):

    ⠏⠉⠉⠉⠉⠉⠹⠉⠉⠉⠉⠉⠉⠹
    ⠇⠀⠀⠀⠀⠀⠸⠀⠀⠀⠀⠀⠀⠸
    ⠇⠀⠅⠁⠀⠀⠸⠀⠀⠼⠑⠀⠀⠸
    ⠇⠀⠀⠀⠀⠀⠸⠀⠀⠀⠀⠀⠀⠸
    ⠧⠤⠤⠤⠤⠤⠼⠤⠤⠤⠤⠤⠤⠼

    ⠀⠀⠀⠀⠀⠀⠀⠀⠀⠀⠀⠀⠀⠀⠼⠁

The number is on the paper's last line and ends in its last cell, even beyond a break. The breaks and the warnings are unchanged. Labels and keys keep a cell away from it, so one may move, or be keyed or unplaced if it has no other spot. They keep away even if the drawing costs the page its number, so that none is taken for it. Only a number that's wider than the paper keeps no space. A key's entry that would run into it starts the next page.

**Some pages go without,** since a number is never cut short, and never covers the drawing or an entry. The report lists them last, and the exit code doesn't change:

    page 10 has no number: it's wider than the paper
    page 3 has no number: it would cover part of the drawing
    page 2 has no number: it would run into a key's entry

The third happens only where one entry fills a key page.

## Limits
- A page whose number would cover the drawing or run into an entry goes without, and is listed. That entry's end may read as a number.
- A number that only touches the drawing is written, and isn't listed. It keeps its corner, even at a label's cost.
- Labels may meet across a break, and read as one if the sheets are joined.
- A label may pass through a dashed line's gap, or leave a filled area on any side.
- A labels file that's cut exactly at a line end can't be noticed.
- A texture, such as a mesh or a cross-hatching, gets no warning only where its lines join nearby. One with long holes, or at a shallow angle, may get some.

## Speed
It uses all cores, or as many as `STET_CORES` says. A raw PBM file isn't held in memory. It's read a band at a time, up to three times: to count the cuts and find crowded lines, to place the labels, and to write the pages. Placing keys takes a fourth, and finding room for numbers reads one line of each row of pages. A plain file or a pipe is read whole.

These times are for an audit of 1,600 line charts in 32,000 by 24,000 dots, with 33,000 labels and about 50,000 warnings, on pages of 40 by 25. They were taken on four cores with AVX-512, with the input cached and the output discarded. Writing it to a file adds up to 10 ms, and with only AVX2 it takes about a third longer. They leave out the check of each label against the other points, which adds about 5%.

| Cells | Default gap | `--gap 4` |
|-|-|-|
| Six-dot Unicode | 35 ms, 18 MB | 80 ms, 20 MB |
| Eight-dot Unicode | 34 ms, 16 MB | 81 ms, 20 MB |
| BRF | 33 ms, 14 MB | 76 ms, 18 MB |

    python3 bench/audit.py tmp/audit
    python3 bench/measure.py tmp/tactile tmp/audit

`--keys` adds about 13 ms and 3 MB, for the 1,200 labels that get one. If every label is made ten words long, so that nearly all need one, the run takes 0.3 s and 66 MB. Both were measured on a slower machine than the table.

`--numbers` takes about a fifth longer. The blanks that lead up to each number are written out, so time and memory then grow with the paper, however small the drawing is. That's why a width or height over 10,000 is refused.

A wider gap takes longer, since each narrower one is searched too. So does a long reach, if many labels' nearest spots are across a line or nearer to another's point. Memory grows with the size of one row of pages, so very large paper or a very wide drawing takes more.

## What's proved
These hold for every drawing, set of labels and choice of options, in any run that exits with 0 or 1. They're about the code that the command runs, with its vectors, bands and reused buffers. To read them, start at `emboss` in [src/main.stet](src/main.stet), and at [src/rules.stet](src/rules.stet) and [src/plans.stet](src/plans.stet).

- **Dots.** Each of the drawing's dots is on exactly one page, in its proper position, up to the last column and row. A page has no other dots but those of its labels, keys and number, and is no larger than the paper.
- **Placed labels.** Each label or key is whole on the page that has its point, within reach of it and on its side of the lines. So a point in the blank inside of a bar has all of its label inside that bar. No other label's point inside the drawing and on that page is nearer to it than its own. A label covers none of the drawing, and has blank cells all around it on its own page. At the page's edge, it may be right beside a line or a label on the next sheet.
- **Unplaced labels.** Each label is placed once, in full or as a key, or else is listed once as unplaced. It's keyed or unplaced only if its point is outside the drawing, or its page has no clear spot for all of it that's within reach, on its point's side and no nearer to another label's point. The blank paper beyond a break doesn't count as clear, and nor do the cells for a page's number or those around them. The exit code is 0 only if all were placed or keyed.
- **Keys.** Adding them never moves, changes or loses a label that was placed in full, and there are none without `--keys`. Each key on the drawing has exactly one entry, with all of its label's words in order, and each entry's key is on the drawing. Keyed labels with the same text share a key, different texts never do, and no key is a word of any label. The report lists each keyed label with its key and page.
- **Key pages.** Each has the heading and one or more whole entries, breaks no word, and is no larger than the paper. They come after the drawing's pages.
- **Page numbers.** With `--numbers`, pages are numbered from 1 in the order written, as they are in the report. A number is whole, in the paper's last cells. It covers nothing, and is a cell away from any entry on its line. If it fits the paper, no label or key on the drawing covers or touches its cells, even where it's left out. A page goes without only if the number is wider than the paper, or the drawing or an entry is in its way, and then the report lists it. There are no numbers without the flag.
- **Breaks.** Each cuts the fewest lines among the positions that the paper and `--min-fill` allow after the previous break. A tie goes to the later one. The total for all the breaks may not be the least possible. [src/cutting.stet](src/cutting.stet) says how lines are counted.
- **Warnings.** Wherever two separate lines have fewer than `--gap` blank dots between them, the report warns of a rectangle that includes a dot there. Lines that only join further off count as separate, and [src/closeness.stet](src/closeness.stet) says how far. A dot that needs a warning at one gap gets one at every wider gap.
- **Output.** The text that's made has every page, once and in order, with each cell in the format that was asked for. No six-dot page has a dot 7 or 8.

### Where the proofs stop
- They start once the options, the drawing and the labels have been read. Of the reading, it's proved that no label has a blank cell at either end.
- For a raw file, they suppose that it doesn't change during the run. A change that keeps both its size and its modification time would go unnoticed.
- They end at a record of the text that's written, for the pages and for the report. Each write is proved to send just the text that it records. That the whole output matches the record, with nothing repeated, left out or out of order, is only tested.
- They take it as given that Stet's own library does what it claims, and that work on several cores has a plain loop's result.
- They don't show that a run ends, or never crashes. Indexes and arithmetic that aren't proved safe are checked at run time.

## What's only tested
- Reading the options and the two files, with no label left out and only its padding dropped, and refusing a damaged file or paper that's too large to number.
- That a label gets the nearest of the spots that it may use, with the first choice going to earlier labels, and that the right reason is given for an unplaced one.
- That a label gets a key whenever the key has a spot and the entry fits.
- The keys' letters and length, the order of the keys, the entries and the keyed labels in the report, the heading's cells, and that each line and key page is as full as it can be.
- The cells for the number sign and the digits, that an entry moves on to leave room for a number, and that pages without numbers come last in the report.
- That no warning is needless or larger than it has to be, and which dots share a warning.
- The report's first lines, on the pages and the breaks, and the exit codes 2 and 3.
- That the table of Braille ASCII, the line ends and the form feed are the standard ones.

The counts, the warnings, the labels' spots, the keys, the numbers, the pages and the whole report are each compared with a plain version on generated drawings. Scripts run the built program too. One puts its pages back together, at up to 10,000 by 10,000 dots, and another compares all that's written for a whole audit with checksums from versions that worked a dot at a time. A third reads the keys and their entries back from a whole audit, and compares its pages with those without keys. A fourth does the same for the page numbers, and a fifth finds 300,000 labels on one page and measures them against the points.

Nothing has been tried on a real embosser.
