# Reviews

Since these reviews, the first one's bugs 1, 2 and 5 and the second's bug 1 have been fixed.
README.md has the other bugs under Limits, and says what the page does today.

## 2027-01-09, of 221d181

Tried on the built page in Chromium, with real keys, clicks, taps, files and downloads:

- 60 random curved seams, listed either way round, through nine steps of notches, allowances,
  corrections, putting back, Undo and reloads. Every size, the sheet and the exported corrections
  agreed with a separate calculation. Loading the exported points changed three figures, by 0.1.
- Odd tables and names, revisions, mistyped and half-typed fields, the 10 mm limit, a lock from a
  second tab, a save cut short, and a phone's width.
- 40 sizes of 2,000 and 4,000 points a line. Each step took about a second or less. The larger
  wasn't saved, and the page said so.

Below, lines are straight and in size S, and `30:a` is a point at x = 30 mm with the notch a.

### Bugs, worst first

1. **A revision puts the gathering on the wrong span, though its names show which end is which.**
   - Input: load Cup `0:1 46:2 106:3` and Band `0:1 40:2 100:3`, and gather Cup by 6 mm in the first
     span. Everything meets. Load the same points with Cup listed as `106:3 46:2 0:1`.
   - Right: the gathering stays between marks 1 and 2, or the dialog says that it won't be kept, as
     it does for marks named A, B and C. README.md passes allowances on only if the marks have the
     same names in the same order, and mirrors them only when no name shows the direction.
   - Seen: "Keep the allowances" is ticked, with no warning. The gathering lands between 3 and 2,
     and the figures are −6.0 and +6.0. Letting Cup yield moves its good notch by 6 mm with no
     question, and the page then says "Every span meets". Notches named X and Y do the same: Cup
     `0 36:X 76:Y 106` and Band `0 30:X 70:Y 100`, revised with Cup as `106 76:Y 36:X 0`.
2. **Ditto marks in a column of notes drop a point, with no warning.**
   - Input: paste these cells, with tabs in place of the commas.

         piece,size,x,y,notch,note
         Cup,S,0,0,,curve
         Cup,S,30,40,,"
         Cup,S,60,40,,"
         Cup,S,90,0,,
         Band,S,0,0,,
         Band,S,130,0,,

   - Right: Cup is 130.0 mm and meets, as it does with `same` for each `"`. Or the table is refused.
   - Seen: it loads without (60, 40). Cup is 122.1 mm, and the span is off by −7.9. A table of
     allowances loses a row in the same way, though that size then shows as not set.
3. **With both ends kept, the page says that an end has to move when none does.**
   - Input: Cup `0 100:a 150` and Band `0 50:a 101.4`, with Cup gathered by 100% of shorter in the
     first span. Let Band yield, and keep both ends.
   - Right: no such advice. Typing 0.4 for a's move gives −0.8, −1.0 and −1.8 in all, which meets.
   - Seen: it suggests 0.7, which takes the whole seam from −1.4 to −2.1, and says "For the whole
     seam, an end has to move."
4. **Notches named X or Y lose their names.**
   - Input: Cup `0 20:W 40:X 60:Y 80:Z 100`, and Band the same with Y at 63. Let Band yield, apply
     the move and export it.
   - Right: Y moves toward X. README.md says that marks go by their names, and only makes one up
     for a mark with none, or where they're all just `x`.
   - Seen: "Notch 3" moves "toward Notch 2". A table of allowances from Y to Z is refused.
5. **An inch mark in an ignored column refuses a table of allowances.**
   - Input: pasted cells with an eighth column, `note`, that holds `3/8" elastic`.
   - Right: it loads, since README.md says that other columns are ignored.
   - Seen: "Line 2: an unquoted cell contains a quote."
6. **One piece written in two cases counts as two.**
   - Input: one table with `Cup` in S, `CUP` in M, and `Band` in both.
   - Right: it loads, since README.md says that a piece's name is the same whatever the case.
   - Seen: "A seam needs two pieces, and this has 3: Cup, Band, CUP."

### For the owner to decide

Each was tried. They may be deliberate, but could hurt a technician.

1. **Should adding notches be able to pass a misplaced one?** Cup `0 50:a 100` and Band `0 52:a 100`
   are off by −2.0 and +2.0. With a notch added in each span, "Every span meets", though a is still
   2 mm out. The errors cancel, so the whole seam doesn't catch it either.
2. **Should a notch be removable without Undo?** A double click on Add notch adds two, and after a
   reload neither can be taken out. Loading the original pieces again then drops the allowances,
   with a warning, and the exported sheet won't load onto them.
3. **Should a second file of the same name replace the first without a word?** Choosing S/seam.csv
   and then M/seam.csv loads only M. "Every span meets, in every size", though S is 3 mm off.
4. **Should a revision remember that the second piece was turned?** A seam that met with its names
   overruled is −40.0 and +40.0 off when the same table is loaded again, unless she ticks the box
   again. Nothing reminds her.
5. **Should the dialog warn when a revision's direction can't be told?** With only `x` for a notch,
   and the first piece listed from its other end, the gathering lands on the mirrored span.
6. **Should it warn when a revision leaves a size out?** That size's amounts are dropped, and are
   blank when the whole range is loaded again.
7. **Should old and revised rows in one table draw a warning?** Cup `0 100` and later `0 101` load
   as one line of 301.0 mm.
8. **Should a 0 be a notch when every point has a name?** `0:CF 30:0 60:1 100:Side` loses notch 0,
   so a partner that has it at 33 meets. `0 20:N 60:Y 100` loses N in the same way.
9. **Should putting a piece back ask first?** It takes a seam that meets to 30 mm off in one click.

## 2027-01-09, a second look, of b64ad83

The code is the same as in the review above, whose bugs aren't repeated. Lines are written as they
are there. Tried on the built page in Chromium:

- About 3,600 random steps in two tabs, with Undo and Redo across seams of other sizes and marks.
  Nothing panicked, and about 1,000 comparisons with a freshly opened tab found no stale figure.
- Entries that were still being typed when a size, Apply, Undo or an export was pressed, typing
  during a walk, Ctrl+Z in dialogs and fields, and the largest moves that a field can read.
- Double and numbered notches, a closed loop, long and Sinhala names, tables as spreadsheets leave
  them, a bad file among good ones, and a seam too large to save with a second tab open.
- 130 sizes, and 300 spans in 12 sizes. The second took under a second a step.

### Bugs, worst first

1. **A made-up name takes a numbered notch's name, so the gathering lands on the wrong span.**
   - Input: Cup `0 30:1 60:2 66:2 120:3 154` and Band `0 30:1 60:2 66:2 116:3 150`, where 2 is a
     double notch. Load the allowance `S,Notch 2,Notch 3,gather,Cup,4,mm`.
   - Right: "Notch 3" is the notch that she numbered 3. README.md says that marks go by their names,
     and that it's the made-up name that gets "(2)". The row then either lands on the span that ends
     at notch 3, where it makes everything meet, or is refused.
   - Seen: the second 2 is called "Notch 3", and her notch 3 is "Notch 3 (2)". The row is taken, and
     gathers the 6 mm inside the double notch. Letting Band yield then moves its good notch by 4 mm
     with no question, the list says "Band Notch 3: 4.0 mm", and "Every span meets". The exports use
     the same names. It also happens with one unnumbered notch: in `0 30:1 50:x 80:2 150`, the x is
     "Notch 2", and notch 2 is "Notch 2 (2)".
2. **After a seam was too large to save, Undo erases another tab's saved correction and lock.**
   - Input: load Cup `0 100` and Band `0 103`. Then load other pieces, in 30 sizes of 4,000 points a
     line, which the page says it couldn't save. A second tab opens on Cup and Band. There, let Band
     yield, apply its move and lock it. Press Undo in the first tab.
   - Right: the second tab's work is kept. With a seam that fits, a change in one tab turns off the
     other's Undo.
   - Seen: both tabs have Band unlocked and 3.0 mm off again, with no word of it. The second tab's
     Undo and Redo are off, and a reload doesn't bring the correction back.
3. **The page suggests moves that it then refuses, though the seam can be settled.**
   - Input: Cup `0 50:a 53:b 100` and Band `0 46.5:a 50.2:b 100`, with a span tolerance of 3. Let
     Band yield, with Start kept.
   - Right: moves that can be applied. With 3.5 for a and 2.8 for b, every figure is 0.0.
   - Seen: it suggests 3.5 for a and nothing for b, and then says that "a and b would cross or come
     within 1 mm". Apply is off until she works out b's move herself. It takes two notches that are
     about as close as the tolerance.
4. **An added notch can take a name that the second piece has.**
   - Input: Cup `0 100`, and Band with its first point named `Side` and its last, at 100, named
     `Mid 1`. Add a notch.
   - Right: Mid 2, since TICKET.md asks for a name that neither piece has.
   - Seen: it's Mid 1, and the export has Band's Mid 1 as a `new notch` at x = 50.

### For the owner to decide

Each was tried.

1. **Should Apply make moves that she hasn't seen?** With Cup `0 100`, and Band `0 103` gathered by
   0 mm, the preview trims Band by 3.0. Type 20 for the amount and click Apply, without leaving the
   field first. Band is extended by 17.0, with no question.
2. **Should a revision warn when it's 25 times shorter?** The dialog goes back to millimeters each
   time. Cup `0 4:a 8` and Band `0 4.25:a 8.5` in inches are 12.7 mm off. Loaded again without
   choosing the unit, "Every span meets". The only sign is "Cup is 8.0 mm long".
3. **Should a revision say that it changes a locked piece?** Lock Band at `0 104`, and load it as
   `0 100`. The dialog offers to keep the lock, and doesn't mention the 4 mm.
4. **Should a refused file stop the load?** Choose S.csv with an M.csv that isn't UTF-8, and then
   L.csv. The message about M.csv goes, and "Every span meets, in every size", though M is 5 mm off.
   If a mended file is refused in this way, its earlier version stays ready to load.
5. **Should one flat row flatten every size?** M is gathered by 6 mm, and a table has only
   `S,Start,End,flat,,,`. The dialog says "Sewn flat", and M's gathering becomes an error of +6.0.
6. **Should Ctrl+Z in a field undo what was entered?** Change an amount from 2 to 20, press Enter and
   then Ctrl+Z. The field reads 2, but the figures still go by 20. Clicking Undo then puts 20 back.
7. **Should typed moves be dropped without a word?** Type -2.5 for a move in S, and then choose
   "Only S". It's the suggested -2.0 again.
8. **Should more pasted points be taken?** A piece named `3/8" elastic` or a size named `32"` refuses
   the table, as in bug 5 above. So do two columns named `note`, and a last row whose empty notch
   cell was trimmed off.
9. **Should the exported points be fit to open in a spreadsheet?** Unlike the corrections, they have
   no byte-order mark for Sinhala names, and nothing protects a size such as `10-12` or a name that
   starts with `=`. I saw that in the file, and had no spreadsheet to open it in.
10. **Should the Result column fit a window 800 or 1,200 pixels wide?** There, the first sample's
    "2.4 mm extra on Lower cup" shows as little as "2.4 m" until the table is scrolled sideways.
