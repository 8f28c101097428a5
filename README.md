# Tear Into Equal Shapes

`tear` makes dissection puzzles for a stamp club's bulletin. A ragged sheet of stamps has to be torn
along its perforations into two, three or four pieces of the same shape, and there's only one way to
do it. If a sheet could be divided in other ways, some stamps become stars, which must go one to a
piece.

## Running it
Build it with `stet release -o out/tear`. Then:

    out/tear                                    # print a random puzzle as text
    out/tear --pieces 4 --size 9 --out spring   # also save it and its key in spring/, as SVG
    out/tear --stars --seed 1 --answer          # print this puzzle, and then its answer

              #                     A
      # # * # # *           B B B*B A A*
    # # # * # # #         C C B C*B B A
      # # # # # #           C C C C A A
                #                     A

| Option | What it does |
|-|-|
| `-p`, `--pieces N` | The number of pieces, from 2 to 4. The default is 3. |
| `-n`, `--size N` | The stamps in each piece, from 4 to 16. The default is 7. Larger is usually harder. |
| `--stars` | Keeps looking until a sheet needs stars. Without it, only a few sheets have them. |
| `-s`, `--seed N` | Makes the same puzzle each time. Each run prints the options that repeat it. |
| `--answer` | Prints the answer too. |
| `-o`, `--out FOLDER` | Saves two pictures, such as `3x7-stars-1-puzzle.svg` and `3x7-stars-1-key.svg`. |

The key tints the pieces, marks the tears and shows the pieces apart. Most puzzles take well under a
second, but four pieces of 15 or 16 stamps with `--stars` can take 15 seconds or more. The exit code
is 2 for a wrong option, and 1 if a picture can't be saved.

## How sure it is
**Checked on every puzzle.** It's proved that no puzzle gets past these checks unless:
- Its answer uses every stamp once, in pieces that each hold together and have the same shape.
- Each piece has exactly one star, if there are stars.
- Its answer isn't a single straight tear, and nor is any other division that the search found.
- Of the divisions that the search found, only the answer meets the printed conditions.
- It has stars only if the search found another division.

**Only tested:**
- That the search finds every division, which is what makes the answer the only one. It's compared
  with a slow, plain solver on every sheet that fits in 4 by 3 and on generated puzzles with up to 7
  stamps in a piece, and with the known number of ways to halve a square.
- That a puzzle is found at all, for each number and size of pieces.
- That the text and the pictures show the right sheet, and that the puzzle gives no hint of its key.
