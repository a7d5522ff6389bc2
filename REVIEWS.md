# Reviews

## 2027-01-08, at ef49eb7
One small bug. Nothing that was tried lost or moved a dot, label, key or page number against the rules.

### What was tried
- About 9,000 generated runs over all the options, against a separate model in Python. The pages, the report and the exit code matched every time.
- Odd and damaged drawings and labels, two pictures in one file, links, named and slow pipes, the program's own output as input, and full, closed or stalled output.
- A raw file that was cut, rewritten, replaced or removed during a run.
- The largest option values, 1 to 64 cores, the whole audit, noise, very wide and tall drawings, and 300,000 labels. The slowest took 29 s, for those labels on one page of 2,000 by 2,000 with `--reach 100`.

### Bug: some meshes and cross-hatchings get warnings
These are a box that's cross-hatched at a shallow angle, and a mesh with oblong holes:

    python3 -c 'print("P1 37 19", *(int(x%36==0 or y%18==0 or (y+(x+1)//3)%6==0 or (y-(x+1)//3)%6==0) for y in range(19) for x in range(37)))' | tmp/main - --width 40 --height 25
    python3 -c 'print("P1 21 21", *(int(x%2==0 or y%10==0) for y in range(21) for x in range(21)))' | tmp/main - --width 40 --height 25

**Right answer:** no warnings. README.md says, as the owner asked, that "a mesh or a cross-hatching gets no warning, however fine it is".

**What it did:** the first gets four warnings, at 9,0, 27,0, 9,18 and 27,18. The second gets two, from 0,5 to 20,5 and from 0,15 to 20,15. A patch of 45° cross-hatching with no outline often gets some too. Square meshes, and 45° cross-hatching in a box, got none.

NOTES.md's rule for lines that don't "join nearby" calls for these warnings, so the two rules disagree, and the owner may have meant the narrower promise.

### For the owner to decide
Each of these follows NOTES.md, but could mislead a reader. All exit with 0, unless it says otherwise.

1. **A sheet with no number can seem to have another's.** Take an 800 by 750 drawing with one line, from 793,700 to 793,749, and the label `797 748 ⠼⠑`, on 40 by 25 with `--numbers`. Page 100 goes without, and the label takes its last two cells, so pages 5 and 100 both end in a blank and ⠼⠑. The report only says that page 100 has no number. It didn't happen in the audit. Should labels stay out of the corner on those pages too?
2. **A number that touches the drawing isn't reported.** In an 80 by 75 drawing on 40 by 25, a line from 0,73 to 75,73 ends as ⠒⠒⠒⠼⠁, so the number could be felt as more of the line. In the audit, 3,283 of 150,748 pages have dots in a cell next to their number. Should the report list those?
3. **One line can cost a whole row of sheets their numbers.** An 800 by 150 drawing with a line across it at y=73 has 20 pages of 40 by 25, and 10 go without. They're listed, but the reader can't put them back in order.
4. **A number can cost a label its place.** Take a 12 by 12 drawing with a line across it at y=5, and the label `6 10 ⠠⠚⠁⠝`, on 6 by 4. It's placed without `--numbers`, and unplaced with it, with exit code 1.
5. **Labels can meet across a break.** On a blank 16 by 3 drawing and paper of 4 by 1, `6 1 ⠼⠁` ends page 1 and `8 1 ⠃⠉` starts page 2. If the sheets are trimmed and joined, "1" and "bc" read as 123. A label can meet a line in the same way.
6. **A labels file that's cut short can give a wrong value.** `6 1 ⠼⠁⠚⠚`, cut after ⠼⠁, embosses 1 for 100. Should a last line with no line end get a warning?
7. **A raw file that's rewritten with its size and time kept mixes two drawings,** with no message and the usual exit code. The owner has already accepted this.

### What's called proved
README.md said that each page is proved to be written just once. In a scratch copy that wrote the key pages twice, and kept only one write's record, the claims of `write_pages`, `emboss` and `run` still proved. README.md now says which part is only tested. It also says that a label's blank margin stops at its page's edge, what counts as a clear spot, and that breaks are the best one at a time.

## 2027-01-08, at 2a52edb
No new bug. The code hasn't changed since the review above, so its bug and its questions are still open. This one looked where that didn't.

### What was tried
- 554 generated drawings against a new model in Go. Most had millions of dots, with shapes on the seams between bands and vectors. They were up to 140,000 wide or 60,000 tall, with junk in each row's spare bits and up to 12,000 labels. Another 158 ran under valgrind, which has no AVX-512. The pages, the report and the exit code matched every time.
- The whole audit with each input and output stalled for 400 s, suspended at 24 moments for 330 s, and on 2 to 256 cores. It was also written to a terminal, a socket and a non-blocking pipe. The bytes were always the same. Signals and a limit on the file's size never gave exit code 0 or 1 with pages missing.
- Other spellings of the options, file names that aren't UTF-8, standard input that's partly read, headers of about 4,096 bytes, and 19 odd files of labels.
- A 5 GB drawing, a million labels, 200,000 at one point, a label of 2 million words, very long or narrow paper, and stripes, stipples and grids of 8,000 by 8,000. The slowest took 15 s, for stripes with `--gap 10`.

### For the owner to decide
Each of these follows README.md and NOTES.md, but could give a reader a wrong value. All are on 40 by 25, and exit with 0 and no warning, unless it says otherwise.

1. **A label that's pushed aside can name another line.** In a 30 by 30 drawing, three lines run from x=0 to 19, at y=10, 13 and 16. The labels are `22 10 ⠼⠁`, `22 13 ⠼⠃` and `22 16 ⠼⠉`. The third line gets ⠼⠃ at its end, and the second gets nothing. A label sat at the end of the wrong line in 9 of 300 generated charts of five level lines. Should a label keep off another label's point, or the report say when it doesn't?

       ⠒⠒⠒⠒⠒⠒⠒⠒⠒⠒⠀⠼⠁
       ⠒⠒⠒⠒⠒⠒⠒⠒⠒⠒
       ⠒⠒⠒⠒⠒⠒⠒⠒⠒⠒⠀⠼⠃

       ⠀⠀⠀⠀⠀⠀⠀⠀⠀⠀⠼⠉

2. **A label can cross a dashed line.** Outline a 16 by 24 drawing, and divide it at y=6 with dots where x%6 < 4. The label `5 3 ⠼⠑` names the thin upper segment, and is embossed in the lower one, since its route fits through a gap. With a solid divider, or the point at 7,3, it's unplaced as "across a line". Does rule 8 cover dashed lines?
3. **A filled segment's value lands in the hollow one next to it.** Outline a 16 by 30 drawing, and fill it from y=18 down. The label `7 22 ⠼⠑` names the filled part, and is embossed inside the hollow part. A filled area counts as a thick line, which a label may leave on any side. No point inside it would do better, since it has no clear space. Should that be reported?
4. **A key page with no number can seem to have another's,** as a drawing's page can in the review above. Take a blank 8 by 3 drawing and the label `1 1 ⠠⠗⠕⠕⠍ ⠼⠁⠃ ⠼⠉`, on 11 by 3 with `--keys --numbers`. The report says that page 2 has no number, but its last cells are a blank and ⠼⠉.
5. **Blank braille cells at a label's ends count as part of it,** though spaces there are dropped. With 30 of U+2800 before its text, a label's dots are 29 cells from its point 2,4, at a reach of 4. With 38 after ⠠⠚⠁⠝, it's unplaced as wider than the page, with exit code 1. Should they be dropped too?
