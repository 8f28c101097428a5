# Notes

## Open questions about the spec
None.

## Rules that must always hold
1. The pieces in the key use every stamp of the sheet, and none twice.
2. Every piece holds together along its perforations, and not just at a corner.
3. All the pieces are the same shape, once they're turned or flipped.
4. There's exactly one way to tear the sheet that meets the printed conditions, and the key shows it.
5. Stars appear only if the sheet needs them under the printed conditions, and then each piece has
   exactly one.
6. No sheet can be solved with a single straight tear.
7. The puzzle doesn't give its answer away, except to someone who runs this program with its number.
8. The sheet itself holds together, and every star is on it.
9. No puzzle of a series repeats an earlier puzzle's sheet, or the previous puzzle's piece, even
   turned or flipped.
10. With `--record`, every new puzzle that's printed or saved is in the record, and the record never
    loses a line, even if the run is cut short.
11. A sheet number always makes the same puzzle, alone or in a series. A record has only numbers, so
    this has to hold from one version of the program to the next. `--face-up` changes only the
    printed condition and the key's count, and not the sheet, the stars or the answer.
12. With `--face-up`, every piece of the answer can be laid on every other without flipping it.
13. A record means the same whichever line ends it has.
14. The key's count of other ways is exactly the number of ways, besides the answer, that meet every
    printed condition but the one about stars.
15. A run that fails after adding to the record names the numbers that it added, unless it's cut
    short, as by a kill or a closed pipe.

## Other rules
- A sheet is rejected if a straight tear divides it equally, even one that the stars would rule out.
- A single straight tear means that all of the tearing lies along one line, which may cross gaps in
  a ragged sheet and so leave more than two pieces.
- A sheet has no holes and no symmetry, and its pieces aren't rectangles.
- In a plain run, two seeds may give the same sheet, and any sheet without symmetry is ragged enough.
- The puzzle shows its sheet number, so that it can be matched with its key and made again.
- At least one piece is turned or flipped, compared with the others.
- No piece or group of pieces in the answer comes off with one straight tear.
- There's one kind of special stamp. A sheet whose rivals can't all be removed by it is passed over.
- The stars needn't be at matching places in their pieces, and the puzzle says so.
- Two divisions are different if they group the stamps differently, even if their shape is the same.
- The key shows each piece the same way up as in the sheet and at one scale, with a caption that
  says how to lay piece A on it. Each flip or quarter turn says which way it goes.
- Every stamp and every word is on the page, and the separated pieces don't touch.
- `--out` makes its folder if that's missing, and replaces pictures that have the same sheet number.
- If a picture can't be saved, the puzzle is still printed, and a picture that was saved is kept.
- A series passes over a sheet that's one or two stamps short of the smallest rectangle around it.
- A series or a `--face-up` run runs out once 1,000 seeds in a row have been passed over, for any mix
  of reasons, or the largest has been tried.
- `--face-up` passes over a puzzle whose answer needs a flip. A piece that's its own mirror image
  never needs one, and the key's captions then speak only of moves and turns.
- `--face-up` alone isn't a series, so it saves no column and accepts a near rectangle.
- With `--face-up`, a mirror image of an earlier sheet or of the previous piece is still a repeat,
  and last time's answer is shown even if it has a flipped piece.
- A series that runs out, or whose record is wrong or can't be read, leaves the record as it was,
  and doesn't say that it may list anything new. A missing record then stays missing.
- A picture that can't be saved stops the rest of that puzzle's pictures, but not other puzzles'.
- A picture that would replace the record, or the file that standard output goes to, counts as one
  that can't be saved.
- A missing record is made, but its folder isn't.
- A number in the record starts its line, and is spelled as it's printed, so `3x7-01` is refused.
- A line of just spaces or tabs is blank. A note or a comment needn't be UTF-8, and the record may
  start with the UTF-8 byte-order mark that some Windows editors add. New lines end with LF alone.
- Runs that share a record take turns, so each sees the puzzles of those before it.
- A column is 130 mm by 190 mm, and all of it fits. The stamps of last time's answer are smaller
  than the puzzle's, and each has its piece's letter, even a star.
