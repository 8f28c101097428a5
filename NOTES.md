# Notes

## Open questions about the spec
- **Is a sheet rejected if a straight tear divides it equally, but breaks the rule about the
  stars?** It's taken to be, since a reader could think that they had solved it.
- **What is a single straight tear when there are three or four pieces?** It's taken to mean that
  all of the tearing lies along one line, which may cross gaps in a ragged sheet and so leave more
  than two pieces.
- **How large is a piece?** The spec doesn't say. It's 4 to 16 stamps, since smaller pieces are no
  puzzle, and the search for rivals takes about three times as long for each stamp that's added.
- **May two seeds give the same sheet?** They may, turned or flipped. Among twelve puzzles of the
  default size, a sheet repeats about one time in five, and nearly always with `--stars`. For four
  pieces of 9 it's one time in fifty. Two pieces of 4 or of 5 with `--stars` gave just one sheet in
  3,000 seeds. The alternatives are to keep a list of used sheets, or to fit the pieces less snugly,
  and either would change what a sheet number makes.
- **How ragged must a sheet be?** Any sheet with no symmetry will do. So a rectangle never appears,
  but one that lacks a single stamp can, as in sheet 2x7-42. A stricter rule would change what some
  sheet numbers make.
- **May the puzzle show its sheet number?** It does, so that it can be matched with its key and made
  again. A reader who has this program could get the answer from it. It could be on the key alone.

## Rules that must always hold
1. The pieces in the key use every stamp of the sheet, and none twice.
2. Every piece holds together along its perforations, and not just at a corner.
3. All the pieces are the same shape, once they're turned or flipped.
4. There's exactly one way to tear the sheet that meets the printed conditions, and the key shows it.
5. Stars appear only if the sheet needs them, and then each piece has exactly one.
6. No sheet can be solved with a single straight tear.
7. The puzzle doesn't give its answer away, except to someone who runs this program with its number.
8. The sheet itself holds together, and every star is on it.

## Other rules
- A sheet has no holes and no symmetry, and its pieces aren't rectangles.
- At least one piece is turned or flipped, compared with the others.
- No piece or group of pieces in the answer comes off with one straight tear.
- There's one kind of special stamp. A sheet whose rivals can't all be removed by it is passed over.
- The stars needn't be at matching places in their pieces, and the puzzle says so.
- Two divisions are different if they group the stamps differently, even if their shape is the same.
- The key shows each piece the same way up as in the sheet and at one scale, with a caption that
  says how to lay piece A on it. Each flip or quarter turn says which way it goes.
- Every stamp and every word is on the page, and the separated pieces don't touch.
- `--out` makes its folder if that's missing, and replaces pictures that have the same sheet number.
- If a picture can't be saved, the puzzle is still printed, and a picture that was saved is kept.
