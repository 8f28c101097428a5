# Tear Into Equal Shapes

`tear` makes dissection puzzles for a stamp club's bulletin. A ragged sheet of stamps has to be torn
along its perforations into two, three or four pieces of the same shape, and there's only one way to
do it. If a sheet could be divided in other ways, some stamps become stars, which must go one to a
piece.

## Running it
Build it with `stet release -o out/tear`. Then:

    out/tear                                    # print a random puzzle as text
    out/tear --pieces 4 --size 9 --out spring   # also save it and its key in spring/, as SVG
    out/tear --stars --seed 1 --answer          # print this puzzle, and then its answer

              #                     A
      # # * # # *           B B B*B A A*
    # # # * # # #         C C B C*B B A
      # # # # # #           C C C C A A
                #                     A

| Option | What it does |
|-|-|
| `-p`, `--pieces N` | The number of pieces, from 2 to 4. The default is 3. |
| `-n`, `--size N` | The stamps in each piece, from 4 to 16. The default is 7. Larger is usually harder. |
| `--stars` | Keeps looking until a sheet needs stars. Without it, only a few sheets have them. |
| `-s`, `--seed N` | Makes the same puzzle each time. Each run prints the options that repeat it. |
| `--answer` | Prints the answer too. |
| `-o`, `--out FOLDER` | Saves two pictures, such as `3x7-stars-1-puzzle.svg` and `3x7-stars-1-key.svg`. |

The key tints the pieces, marks the tears and shows the pieces apart. Most puzzles take well under a
second, but four pieces of 15 or 16 stamps with `--stars` can take 15 seconds or more. The exit code
is 2 for a wrong option, 1 if a picture can't be saved, and 101 if the text can't be written, or 141
if it's sent to a closed pipe. The pictures are saved before anything is printed.

## How sure it is
The rules are defined in src/rules.stet, and the claims about a puzzle are on `Puzzle`, in
src/puzzles.stet. They cover any puzzle that's made, and stop before it's turned into text or SVG.

**Proved:**
- The search misses no way to divide a sheet into pieces that hold together and have the same shape,
  for any sheet of up to 64 stamps. The reasons are in src/proofs/.
- A puzzle has the number and size of pieces that were asked for, and stars if they were asked for.
- Every star is on the sheet. The stamps and the stars that a reader is shown are listed in reading
  order, so their order can't hint at the answer.
- The list of an answer's tears has every perforation between two pieces, and no other. Drawing them
  in the key is only tested.
- A closed pipe on standard output, as after `| head`, can't stop the program while a picture is
  still to be saved. That it saves both pictures is only tested.

**Checked on every puzzle.** It's proved that no puzzle gets past these checks unless:
- Its sheet holds together.
- Its answer uses every stamp once, in pieces that each hold together and have the same shape.
- Each piece has exactly one star, if there are stars.
- No other way to tear the sheet meets the printed conditions.
- No single straight tear divides the sheet equally, even one that the stars would rule out.
- It has stars only if they rule out some equal division.

**Only tested:**
- That a puzzle is found at all, for each number and size of pieces.
- The number of other ways that the key says the stars rule out. It's compared with a slow, plain
  solver for pieces of up to 7 stamps, and with a second solver at every size. Both check the answer
  too. The search's counts are also checked on squares, on every sheet that fits in 4 by 3, and on
  ragged sheets of up to 64 stamps.
- That a puzzle has no hole, symmetry, rectangular pieces or straight first tear, and that some
  piece is turned or flipped. That's checked on 1,800 puzzles with small pieces, and on two of every
  size.
- That the text and the pictures show the right stamps, stars, letters, tear lines and captions, and
  that the puzzle's own text and picture give no hint of its key, apart from the number that makes
  it again. They're read back at every size. How a ship or a star looks is only checked by eye.
- That the stamps stay on the page, and that the pieces and the words stay apart. The words are
  measured with the widths of Times New Roman and of DejaVu Serif, a wide font that often stands in
  for a missing one. Georgia, which the pages ask for first, hasn't been measured.
