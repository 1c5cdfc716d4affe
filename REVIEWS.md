# Reviews

## 2027-01-09, of 221d181

Tried on the built page in Chromium, with real keys, clicks, taps, files and downloads:

- 60 random curved seams, listed either way round, through nine steps of notches, allowances,
  corrections, putting back, Undo and reloads. Every size, the sheet and the exported corrections
  agreed with a separate calculation. Loading the exported points changed three figures, by 0.1.
- Odd tables and names, revisions, mistyped and half-typed fields, the 10 mm limit, a lock from a
  second tab, a save cut short, and a phone's width.
- 40 sizes of 2,000 and 4,000 points a line. Each step took about a second or less. The larger
  wasn't saved, and the page said so.

Below, lines are straight and in size S, and `30:a` is a point at x = 30 mm with the notch a.

### Bugs, worst first

1. **A revision puts the gathering on the wrong span, though its names show which end is which.**
   - Input: load Cup `0:1 46:2 106:3` and Band `0:1 40:2 100:3`, and gather Cup by 6 mm in the first
     span. Everything meets. Load the same points with Cup listed as `106:3 46:2 0:1`.
   - Right: the gathering stays between marks 1 and 2, or the dialog says that it won't be kept, as
     it does for marks named A, B and C. README.md passes allowances on only if the marks have the
     same names in the same order, and mirrors them only when no name shows the direction.
   - Seen: "Keep the allowances" is ticked, with no warning. The gathering lands between 3 and 2,
     and the figures are −6.0 and +6.0. Letting Cup yield moves its good notch by 6 mm with no
     question, and the page then says "Every span meets". Notches named X and Y do the same: Cup
     `0 36:X 76:Y 106` and Band `0 30:X 70:Y 100`, revised with Cup as `106 76:Y 36:X 0`.
2. **Ditto marks in a column of notes drop a point, with no warning.**
   - Input: paste these cells, with tabs in place of the commas.

         piece,size,x,y,notch,note
         Cup,S,0,0,,curve
         Cup,S,30,40,,"
         Cup,S,60,40,,"
         Cup,S,90,0,,
         Band,S,0,0,,
         Band,S,130,0,,

   - Right: Cup is 130.0 mm and meets, as it does with `same` for each `"`. Or the table is refused.
   - Seen: it loads without (60, 40). Cup is 122.1 mm, and the span is off by −7.9. A table of
     allowances loses a row in the same way, though that size then shows as not set.
3. **With both ends kept, the page says that an end has to move when none does.**
   - Input: Cup `0 100:a 150` and Band `0 50:a 101.4`, with Cup gathered by 100% of shorter in the
     first span. Let Band yield, and keep both ends.
   - Right: no such advice. Typing 0.4 for a's move gives −0.8, −1.0 and −1.8 in all, which meets.
   - Seen: it suggests 0.7, which takes the whole seam from −1.4 to −2.1, and says "For the whole
     seam, an end has to move."
4. **Notches named X or Y lose their names.**
   - Input: Cup `0 20:W 40:X 60:Y 80:Z 100`, and Band the same with Y at 63. Let Band yield, apply
     the move and export it.
   - Right: Y moves toward X. README.md says that marks go by their names, and only makes one up
     for a mark with none, or where they're all just `x`.
   - Seen: "Notch 3" moves "toward Notch 2". A table of allowances from Y to Z is refused.
5. **An inch mark in an ignored column refuses a table of allowances.**
   - Input: pasted cells with an eighth column, `note`, that holds `3/8" elastic`.
   - Right: it loads, since README.md says that other columns are ignored.
   - Seen: "Line 2: an unquoted cell contains a quote."
6. **One piece written in two cases counts as two.**
   - Input: one table with `Cup` in S, `CUP` in M, and `Band` in both.
   - Right: it loads, since README.md says that a piece's name is the same whatever the case.
   - Seen: "A seam needs two pieces, and this has 3: Cup, Band, CUP."

### For the owner to decide

Each was tried. They may be deliberate, but could hurt a technician.

1. **Should adding notches be able to pass a misplaced one?** Cup `0 50:a 100` and Band `0 52:a 100`
   are off by −2.0 and +2.0. With a notch added in each span, "Every span meets", though a is still
   2 mm out. The errors cancel, so the whole seam doesn't catch it either.
2. **Should a notch be removable without Undo?** A double click on Add notch adds two, and after a
   reload neither can be taken out. Loading the original pieces again then drops the allowances,
   with a warning, and the exported sheet won't load onto them.
3. **Should a second file of the same name replace the first without a word?** Choosing S/seam.csv
   and then M/seam.csv loads only M. "Every span meets, in every size", though S is 3 mm off.
4. **Should a revision remember that the second piece was turned?** A seam that met with its names
   overruled is −40.0 and +40.0 off when the same table is loaded again, unless she ticks the box
   again. Nothing reminds her.
5. **Should the dialog warn when a revision's direction can't be told?** With only `x` for a notch,
   and the first piece listed from its other end, the gathering lands on the mirrored span.
6. **Should it warn when a revision leaves a size out?** That size's amounts are dropped, and are
   blank when the whole range is loaded again.
7. **Should old and revised rows in one table draw a warning?** Cup `0 100` and later `0 101` load
   as one line of 301.0 mm.
8. **Should a 0 be a notch when every point has a name?** `0:CF 30:0 60:1 100:Side` loses notch 0,
   so a partner that has it at 33 meets. `0 20:N 60:Y 100` loses N in the same way.
9. **Should putting a piece back ask first?** It takes a seam that meets to 30 mm off in one click.
