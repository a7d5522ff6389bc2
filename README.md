# Tactile Chart Pages

`tactile` turns a chart into pages that a blind reader can feel. You give it a black-and-white line drawing, labels that are already in braille, and the size of your embosser's paper. It repacks the drawing into six- or eight-dot braille cells, breaks the pages where the fewest lines are cut, and puts the labels in clear space. It also warns you where lines lie too close together to feel apart.

**One pixel is one dot,** and nothing is scaled. A cell is two dots wide and three tall, or four tall with eight dots. So a six-dot page of 40 cells by 25 lines holds 80 by 75 pixels, and a larger drawing takes several pages.

## A first chart
Run these in the project's folder. They build the program, and emboss a bar chart of 92 by 36 pixels on paper of 28 cells by 15 lines.

    stet build -o tmp/tactile
    tmp/tactile example/bars.pbm --labels example/bars.labels --width 28 --height 15

The pages go to standard output, left to right and then top to bottom, and each ends in a form feed. This is the first of the two ([example/bars.txt](example/bars.txt) has both):

    ⠠⠑⠗⠗⠕⠗⠎

    ⠇
    ⠇
    ⠇
    ⠇⠀⠀⠀⠀⠀⠀⠀⠀⠀⠀⠀⠀⠀⠏⠉⠉⠉⠉⠉⠹
    ⠇⠀⠀⠀⠀⠀⠀⠀⠀⠀⠀⠀⠀⠀⠇⠀⠀⠀⠀⠀⠸
    ⠇⠀⠀⠀⠀⠀⠀⠀⠀⠀⠀⠀⠀⠀⠇⠀⠀⠀⠀⠀⠸
    ⠇⠀⠀⠏⠉⠉⠉⠉⠉⠹⠀⠀⠀⠀⠇⠀⠀⠀⠀⠀⠸
    ⠇⠀⠀⠇⠀⠀⠀⠀⠀⠸⠀⠀⠀⠀⠇⠀⠀⠀⠀⠀⠸
    ⠇⠀⠀⠇⠀⠀⠀⠀⠀⠸⠀⠀⠀⠀⠇⠀⠀⠀⠀⠀⠸
    ⠧⠤⠤⠧⠤⠤⠤⠤⠤⠼⠤⠤⠤⠤⠧⠤⠤⠤⠤⠤⠼⠤⠤⠤⠤

    ⠀⠀⠀⠀⠠⠚⠁⠝⠀⠀⠀⠀⠀⠀⠀⠠⠋⠑⠃

A report goes to standard error. It says how to lay the sheets side by side, and what to look at before you emboss them:

    2 pages, 2 across and 1 down
    the break before x=50 cuts 1 line
    warning: lines too close to feel apart from 80,19 to 82,30, starting on page 2

## Options and exit codes
The command takes the drawing's name, and these options.

| Option | Default | Meaning |
|-|-|-|
| `--width N`, `--height N` | required | Cells on a line, and lines on a page |
| `--labels FILE` | none | The labels |
| `--dots N` | 6 | Dots in a cell, 6 or 8 |
| `--format NAME` | unicode | `unicode` braille, or `brf` (Braille ASCII, six dots only) |
| `--min-fill N` | 75 | A break is allowed once a page has this percent of its width or height. 100 takes the fewest sheets |
| `--line-width N` | 4 | The most dots across that count as one cut line. Anything wider counts as several |
| `--reach N` | 4 | The most cells across, and lines up or down, from a label to its point (0 to 100) |
| `--gap N` | 2 | Warn of lines with fewer blank dots between them (1 to 10, where 1 never warns) |
| `--keys` | off | Give a short key to a label that doesn't fit, and add key pages |
| `--numbers` | off | Put a braille page number at the bottom right of each sheet, on paper of up to 10,000 by 10,000 |

It exits with 0 if all was written, even with warnings, and with 1 if the pages were written but some labels were neither placed nor keyed. It exits with 2 for a bad option or file, with no pages written, and with 3 if output was lost. If the pages' reader closes its pipe, SIGPIPE ends the program, which a shell shows as 141.

## The drawing and the labels
The **drawing** is a PBM file, plain (P1) or raw (P4), or `-` for standard input. Its black pixels are raised. All positions are in pixels, as x and y from 0,0 at the top left.

The **labels** are a UTF-8 file with a line for each: the point that it names, and then its text in Unicode braille, as in `12 35 ⠠⠚⠁⠝`. Blank cells and spaces at a label's ends are dropped, in the report too, and those inside it stay. Blank lines and lines that start with `#` are skipped. Every line has to end in LF or CR LF, even the last, so that a file that's cut short is refused.

## Where a label goes
A label goes in the nearest clear space on its point's side of the lines, on the page that has its point, with a blank cell all around it. If there's none, the report lists it and says why:

    unplaced label ⠼⠑ (line 1, at 7,3): all the clear space within reach is across a line from its point

Two routes lead from the point to the nearest pixel of the label's cells. One goes across and then up or down, and the other goes up or down first. The label is on the point's **side** if at least one of them never steps from a blank pixel onto a dot of the drawing.

So a point that's on a line doesn't choose a side. Its label may leave that line on either side, however thick it is, or follow it first, but may not then cross another. **To choose the side, put the point beside the line.**

A label is never **nearer to another label's point** on its page than to its own, though a tie is allowed. The distance is from the point's cell to the label's nearest cell: cells across squared, plus lines up or down squared. Every point inside the drawing counts, wherever its label comes in the file, and whether or not that's placed. So where points are close together, a label may go further off, or be listed:

    unplaced label ⠼⠑ (line 1, at 5,3): all the clear space on its side is nearer to another label's point

## Keys
With `--keys`, a label that doesn't fit gets two letters in its place, and a key page after the drawing explains them.

    tmp/tactile example/segments.pbm --labels example/segments.labels --width 16 --height 5 --keys

That writes these two pages:

    ⠏⠉⠉⠉⠉⠉⠹⠉⠉⠉⠉⠉⠉⠹
    ⠇⠀⠀⠀⠀⠀⠸⠀⠀⠀⠀⠀⠀⠸
    ⠇⠀⠅⠁⠀⠀⠸⠀⠀⠼⠑⠀⠀⠸
    ⠇⠀⠀⠀⠀⠀⠸⠀⠀⠀⠀⠀⠀⠸
    ⠧⠤⠤⠤⠤⠤⠼⠤⠤⠤⠤⠤⠤⠼

    ⠠⠅⠑⠽
    ⠅⠁⠀⠠⠋⠕⠉⠥⠎⠀⠕⠗⠙⠑⠗

The report counts the key pages, and lists the keyed labels between the warnings and the unplaced ones:

    1 page, 1 across and 1 down, and 1 key page
    keyed label ⠠⠋⠕⠉⠥⠎⠀⠕⠗⠙⠑⠗ (line 1, at 6,7): ⠅⠁ on page 1

All labels are first placed in full. Those left over, whose points are in the drawing, then try for a key in the file's order, by the same rules. Labels with the same words in the same order have the same text, and share a key.

The keys run ka, kb, … kz, la, … zz in reading order, skipping any that's a word of a label. If that leaves too few for the texts that try for one, all of the run's keys have three letters, or more.

A key may happen to read as a word, such as "kg" or "no", or as a contraction. Those stay in use, since the program can't know the reader's language or braille code.

A key's entry is wrapped between words, and is never split between pages. If it wouldn't fit on a key page of its own, the label is unplaced because "it's too long for a key page". If a key finds no spot, the reason given is the key's.

## Page numbers
With `--numbers`, each sheet gets the number that the report uses for it, so that a dropped pile can be put back in order. Blank pages and key pages get one too.

    tmp/tactile example/segments.pbm --labels example/segments.labels --width 16 --height 7 --keys --numbers

This is the first of those pages ([example/numbered.txt](example/numbered.txt)):

    ⠏⠉⠉⠉⠉⠉⠹⠉⠉⠉⠉⠉⠉⠹
    ⠇⠀⠀⠀⠀⠀⠸⠀⠀⠀⠀⠀⠀⠸
    ⠇⠀⠅⠁⠀⠀⠸⠀⠀⠼⠑⠀⠀⠸
    ⠇⠀⠀⠀⠀⠀⠸⠀⠀⠀⠀⠀⠀⠸
    ⠧⠤⠤⠤⠤⠤⠼⠤⠤⠤⠤⠤⠤⠼

    ⠀⠀⠀⠀⠀⠀⠀⠀⠀⠀⠀⠀⠀⠀⠼⠁

The number is on the paper's last line and ends in its last cell, even beyond a break. The breaks and the warnings are unchanged. Labels and keys keep a cell away from it, so one may move, or be keyed or unplaced if it has no other spot. They keep away even if the drawing costs the page its number, so that none is taken for it. Only a number that's wider than the paper keeps no space. A key's entry that would run into it starts the next page.

**Some pages go without,** since a number is never cut short, and never covers the drawing or an entry. The report lists them last, and the exit code doesn't change:

    page 10 has no number: it's wider than the paper
    page 3 has no number: it would cover part of the drawing
    page 2 has no number: it would run into a key's entry

The third happens only where one entry fills a key page.

## Limits
- A page whose number would cover the drawing or run into an entry goes without, and is listed. That entry's end may read as a number.
- A number that only touches the drawing is written, and isn't listed. It keeps its corner, even at a label's cost.
- Labels may meet across a break, and read as one if the sheets are joined.
- A label may pass through a dashed line's gap, or leave a filled area on any side.
- A labels file that's cut exactly at a line end can't be noticed.
- A texture, such as a mesh or a cross-hatching, gets no warning only where its lines join nearby. One with long holes, or at a shallow angle, may get some.
- A raw file is refused if its size or modification time changes during a run. A change that keeps both may go unnoticed, and mix two drawings. Piping the file in avoids this, as in `cat chart.pbm | tmp/tactile - --width 40 --height 25`. Redirecting it with `<` doesn't.

## Speed
These figures are for an audit of 1,600 line charts in 32,000 by 24,000 dots, with 33,000 labels and about 45,000 warnings, on pages of 40 by 25. Each gives the median time and the peak memory. They were taken on four cores with AVX-512, with the input cached and the output discarded.

| Cells | Defaults | `--gap 4` | `--keys` | `--numbers` |
|-|-|-|-|-|
| Six-dot Unicode | 73 ms, 18 MB | 162 ms, 22 MB | 103 ms, 22 MB | 104 ms, 19 MB |
| Eight-dot Unicode | 68 ms, 18 MB | 154 ms, 21 MB | 99 ms, 21 MB | 89 ms, 18 MB |
| BRF | 69 ms, 15 MB | 151 ms, 19 MB | 94 ms, 19 MB | 99 ms, 16 MB |

These commands draw that audit, and measure it on your machine:

    python3 bench/audit.py tmp/audit
    python3 bench/measure.py tmp/tactile tmp/audit

The program uses all cores, or as many as `STET_CORES` says, and is slower without AVX-512. A raw PBM file isn't held in memory. It's read a band at a time, once for each step that needs it. A plain file or a pipe is read whole.

A wider gap takes longer, since each narrower one is searched too. So does a long reach, if many labels' nearest spots are across a line or nearer to another's point, and so does `--keys` if most labels need one. Memory grows with the size of one row of pages, so very large paper or a very wide drawing takes more.

With `--numbers`, the blanks that lead up to each number are written out, so time and memory grow with the paper, however small the drawing is. That's why a width or height over 10,000 is then refused.

## What's proved
The program is written in Stet, whose compiler proves claims about the code. The rules below hold for every drawing, set of labels and choice of options, in any run that exits with 0 or 1. They're about the code that the command runs, with its vectors, bands and reused buffers. To read them, start at `emboss` in [src/main.stet](src/main.stet), which claims each of the rules in [src/promises.stet](src/promises.stet). [src/rules.stet](src/rules.stet) says what a reader then finds on the pages.

- **Dots.** Each of the drawing's dots is on exactly one page, in its proper position, up to the last column and row. A page has no other dots but those of its labels, keys and number, and is no larger than the paper.
- **Placed labels.** Each label or key is whole on the page that has its point, within reach of it and on its side of the lines. So a point in the blank inside of a bar has all of its label inside that bar. No other label's point inside the drawing and on that page is nearer to it than its own. A label covers none of the drawing, and has blank cells all around it on its own page. At the page's edge, it may be right beside a line or a label on the next sheet.
- **Unplaced labels.** Each label is placed once, in full or as a key, or else is listed once as unplaced. It's keyed or unplaced only if its point is outside the drawing, or its page has no clear spot for all of it that's within reach, on its point's side and no nearer to another label's point. The blank paper beyond a break doesn't count as clear, and nor do the cells for a page's number or those around them. The exit code is 0 only if all were placed or keyed.
- **Keys.** Adding them never moves, changes or loses a label that was placed in full, and there are none without `--keys`. Each key on the drawing has exactly one entry, with all of its label's words in order, and each entry's key is on the drawing. Keyed labels with the same text share a key, different texts never do, and no key is a word of any label. The report lists each keyed label with its key and page.
- **Key pages.** Each has the heading and one or more whole entries, breaks no word, and is no larger than the paper. They come after the drawing's pages.
- **Page numbers.** With `--numbers`, pages are numbered from 1 in the order written, as they are in the report. A number is whole, in the paper's last cells. It covers nothing, and is a cell away from any entry on its line. If it fits the paper, no label or key on the drawing covers or touches its cells, even where it's left out. A page goes without only if the number is wider than the paper, or the drawing or an entry is in its way, and then the report lists it. There are no numbers without the flag.
- **Breaks.** Each cuts the fewest lines among the positions that the paper and `--min-fill` allow after the previous break. A tie goes to the later one. The total for all the breaks may not be the least possible. [src/cutting.stet](src/cutting.stet) says how lines are counted.
- **Warnings.** Wherever two separate lines have fewer than `--gap` blank dots between them, the report warns of a rectangle that includes a dot there. Lines that only join further off count as separate, and [src/closeness.stet](src/closeness.stet) says how far. A dot that needs a warning at one gap gets one at every wider gap.
- **Output.** The text that's made has every page, once and in order, with each cell in the format that was asked for. No six-dot page has a dot 7 or 8.

### Where the proofs stop
- They start once the options, the drawing and the labels have been read. Of the reading, it's proved that no label has a blank cell at either end.
- For a raw file, they suppose that it doesn't change during the run. A change that keeps both its size and its modification time would go unnoticed.
- They end at a record of the text that's written, for the pages and for the report. Each write is proved to send just the text that it records. That the whole output matches the record, with nothing repeated, left out or out of order, is only tested.
- They take it as given that Stet's own library does what it claims, and that work on several cores has a plain loop's result.
- They don't show that a run ends, or never crashes. Indexes and arithmetic that aren't proved safe are checked at run time.

## What's only tested
Tests check these things, but no proof does.

- The options and the two files are read correctly, with no label left out and only its padding dropped. A damaged file is refused, and so is paper that's too large to number.
- A label gets the nearest of the spots that it may use, with the first choice going to earlier labels. The right reason is given for an unplaced one.
- A label gets a key whenever the key has a spot and the entry fits.
- The keys have the right letters and length, and the heading has the right cells. The keys, the entries and the report's keyed labels are in order, and each line and key page is as full as it can be.
- The number sign and the digits have the right cells. An entry moves on to leave room for a number, and pages without numbers come last in the report.
- No warning is needless or larger than it has to be, and the right dots share a warning.
- The report's first lines, on the pages and the breaks, are right, and so are the exit codes 2 and 3.
- The table of Braille ASCII, the line ends and the form feed are the standard ones.

The counts, the warnings, the labels' spots, the keys, the numbers, the pages and the whole report are each compared with a plain version on generated drawings. Scripts run the built program too. One puts its pages back together, at up to 10,000 by 10,000 dots, and another compares all that's written for a whole audit with checksums from versions that worked a dot at a time. A third reads the keys and their entries back from a whole audit, and compares its pages with those without keys. A fourth does the same for the page numbers, and a fifth finds 300,000 labels on one page and measures them against the points.

These two commands check the proofs and run all the tests:

    stet prove --thorough
    stet test --thorough --scripts

Nothing has been tried on a real embosser.
