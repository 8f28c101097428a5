# Notes

## Open questions about the spec
None.

## Rules that must always hold
1. The pieces in the key use every stamp of the sheet once, and are all the same shape once they're
   turned or flipped. With `--face-up`, they match without being flipped.
2. The sheet and each of its pieces hold together along their perforations, and not just at a corner.
3. There's exactly one way to tear the sheet that meets the printed conditions, and the key shows it.
   Two ways are different if they group the stamps differently, even if their shape is the same.
4. Stars appear only if the sheet needs them under the printed conditions. Every star is then on the
   sheet, and each piece has exactly one.
5. The key's count of other ways is exactly the number of ways, besides the answer, that meet every
   printed condition but the one about stars.
6. No single straight tear divides a sheet equally, even one that the stars would rule out. A tear is
   straight if all of it lies along one line, which may cross gaps in a ragged sheet and so leave
   more than two pieces.
7. The puzzle doesn't give its answer away, except to someone who runs this program with its number.
8. A sheet number always makes the same puzzle, alone or in a series. A record has only numbers, so
   this has to hold from one version of the program to the next. `--face-up` changes only the
   printed condition and the key's count, and not the sheet, the stars or the answer.
9. No puzzle of a series repeats an earlier puzzle's sheet, or the previous puzzle's piece, even
   turned or flipped. That's so with `--face-up` too.
10. With `--record`, every new puzzle that's printed or saved is in the record, and the record never
    loses a line, even if the run is cut short.
11. A run that fails after adding to the record names the numbers that it added, unless it's cut
    short, as by a kill or a closed pipe.
12. A record means the same whichever line ends it has.

## Other rules
Puzzles:
- Stars are the only special stamps, so a sheet is passed over if they can't remove all its rivals.
  They needn't be at matching places in their pieces, and the puzzle says so.
- A run that isn't a series, even with `--face-up`, takes any sheet without symmetry as ragged
  enough, and may give the same sheet for two seeds.
- A piece that's its own mirror image never needs a flip.

Pictures:
- Each picture shows its sheet number, so that a puzzle can be matched with its key and made again.
- The key shows each piece the same way up as in the sheet and at one scale, with a caption that
  says how to lay piece A on it. Each flip or quarter turn says which way it goes.
- In a column, last time's answer has smaller stamps than the puzzle. It's shown even if it has a
  flipped piece and the new puzzle is face up.
- `--out` makes its folder if that's missing, and replaces pictures that have the same sheet number.
- A picture that can't be saved stops the rest of that puzzle's pictures. Other puzzles' pictures and
  those already saved are kept, and all the text is still printed. A picture that would replace the
  record, or the file that standard output goes to, counts as one that can't be saved.

The record:
- A number starts its line, and is spelled as it's printed, so `3x7-01` is refused.
- A line of just spaces or tabs is blank. A note or a comment needn't be UTF-8, and the record may
  start with the UTF-8 byte-order mark that some Windows editors add. New lines end with LF alone.
- A missing record's folder isn't made.
- A series that runs out, or whose record is wrong or can't be read, doesn't change or make the
  record, and doesn't say that it may list anything new.
- Runs that share a record take turns, so each sees the puzzles of those before it.
