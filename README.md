# Tear Into Equal Shapes

`tear` makes dissection puzzles for a stamp club's bulletin. A ragged sheet of stamps has to be torn
along its perforations into two, three or four pieces of the same shape, and there's only one way to
do it. If a sheet could be divided in other ways, some stamps become stars, which must go one to a
piece.

## Running it
Build it with `stet release -o out/tear`. Then:

    out/tear                                    # print a random puzzle as text
    out/tear --pieces 4 --size 9 --out spring   # also save it and its key in spring/, as SVG
    out/tear --stars --seed 1 --answer          # print this puzzle, and then its answer

              #                     A
      # # * # # *           B B B*B A A*
    # # # * # # #         C C B C*B B A
      # # # # # #           C C C C A A
                #                     A

| Option | What it does |
|-|-|
| `-p`, `--pieces N` | The number of pieces, from 2 to 4. The default is 3. |
| `-n`, `--size N` | The stamps in each piece, from 4 to 16. The default is 7. Larger is usually harder. |
| `--stars` | Keeps looking until a sheet needs stars. Without it, only a few sheets have them. |
| `--face-up` | Tries each next seed until no piece has to be flipped over. See below. |
| `-s`, `--seed N` | Makes the same puzzle each time. Each run prints the options that repeat it. |
| `--answer` | Prints the answer too. |
| `-o`, `--out FOLDER` | Saves two pictures, such as `3x7-stars-1-puzzle.svg` and `3x7-stars-1-key.svg`. |
| `--count N` | Makes a series of 1 to 60 puzzles, in which no sheet repeats. |
| `--record FILE` | Makes a series that follows the sheets in this file, and adds its numbers there. |

The key tints the pieces, marks the tears and shows the pieces apart. Most puzzles take well under a
second, but four pieces of 15 or 16 stamps with `--stars` can take 15 seconds or more. The exit code
is 2 for a wrong option, 1 if a series or `--face-up` fails or a picture can't be saved, and 101 if
the text can't be written, or 141 if it's sent to a closed pipe. The record is saved first, then the
pictures, and only then is anything printed.

## Face-up puzzles

    out/tear --face-up --seed 2    # seeds 2 and 3 need a flip, so this prints the puzzle of seed 4

With real stamps, a flipped piece lies gum side up. With `--face-up`, the text, the puzzle's picture
and the column say "A piece may be turned to match another, but not flipped over." The run tries the
given seed, or a random one, and then each next seed. A puzzle is passed over if:
- its answer needs a flipped piece; or
- it has stars that would no longer be needed, as they rule out only divisions with a flipped piece.

The run fails, and prints and saves nothing, if 1,000 seeds in a row are passed over or there are no
more seeds. Few puzzles with stars are left, so `--stars --face-up` often runs out with two pieces,
and with large pieces it can take minutes. Its error then says to try without `--stars`.

A seed keeps its sheet, stars, answer and sheet number. So its pictures have the same names as
without `--face-up`, and replace those in the same folder. But where its key says how many other
ways the stars rule out, it counts only those that need no flip.

## A regular column

    out/tear --record printed.txt --out march             # the next puzzle
    out/tear --record printed.txt --count 12 --out year   # the next twelve

Either `--count` or `--record` makes a series. It tries the given seed, or a random one, and then
each next seed. Each makes the puzzle that it would alone, which is passed over if:
- its sheet has the outline of any earlier one in the record or the series, even turned or flipped;
- its pieces have the shape of the previous puzzle's, whose answer is printed beside it;
- its sheet is only one or two stamps short of a rectangle; or
- `--face-up` is given, and would pass over it.

The series runs out if 1,000 seeds in a row are passed over, or there are no more seeds. Larger
pieces give more sheets, but may not help with `--stars --face-up`. A starred series with two pieces
can run out even without `--face-up`: at the default size, the first 3,000 seeds have six sheets.

With `--out`, each puzzle gets a third picture, such as `3x7-1-column.svg`, which is 130 mm wide and
190 mm high. It has the puzzle, and below it the answer to the previous one, if there was one, with
a letter on every stamp.

The record is text that you can edit. Each line has a sheet number, and then perhaps a space and a
note. Blank lines and lines that start with `#` are ignored, and a missing record is made. LF, CR LF
and CR alone each end one line, in any mix.

    # Printed so far
    3x7-5 January
    4x9-stars-12 February, a hard one

If a series runs out, or its record has any other line or can't be read or written, nothing is
printed and no picture is saved. If a picture can't be saved or the text can't be written, the new
numbers stay in the record, and the error is followed by a line that names them:

    tear: the record may now list 3x7-1, 3x7-2; delete any that you won't publish

If they stay, the next column may give the answer to a puzzle that nobody saw. A failure while the
record is being saved gives that line too. It's then uncertain whether the numbers are there, so
look. A run that's cut short, as by a kill or a closed pipe, may record puzzles without saying so.

If standard output goes to the record itself, as with `>> printed.txt`, the run fails, and prints,
saves and records nothing. Don't give a record a second name by a hard link. Each run replaces the
file, so the two would drift apart, and a sheet could repeat.

Each run makes the record's last puzzle again, and all those with as many stamps as the new ones.
For 500 default puzzles that takes about a tenth of a second, but a large puzzle takes as long as it
first did.

## How sure it is
The rules are defined in src/rules.stet, and the claims about a puzzle are on `Puzzle`, in
src/puzzles.stet. Those about a series are in src/series.stet, and suppose that each recorded number
makes a puzzle. The proofs cover any puzzle that's made, but reading the options and the record, and
turning a puzzle into text or SVG, are only tested.

**Proved:**
- The search misses no way to divide a sheet into pieces that hold together and have the same shape,
  for any sheet of up to 64 stamps. The reasons are in src/proofs/.
- A puzzle has the number and size of pieces that were asked for, and stars if they were asked for.
  That a series uses those options for all of its puzzles is only tested.
- Every star is on the sheet. A puzzle lists its stamps and stars row by row, so their order can't
  hint at the answer.
- The list of an answer's tears has every perforation between two pieces, and no other.
- A closed pipe on standard output, as after `| head`, can't stop the program while a picture or
  the record is still to be saved. That it saves all the pictures is only tested.
- A series that doesn't run out has as many puzzles as were asked for, and each is the one that its
  sheet number makes alone. None repeats an earlier sheet or the previous puzzle's piece, even
  turned or flipped.
- With `--face-up`, every new puzzle forbids flips, and without it none does. A seed has the same
  sheet, stars and answer either way.
- A run that isn't a series uses the given seed. With `--face-up`, it goes on to the first seed that
  isn't passed over, and runs out only after trying 1,000 seeds or the largest one. That no good
  seed is passed over is only tested.
- With `--record`, no puzzle is printed and no picture is saved until the record has been saved.
  Adding numbers to a record's text keeps every byte that it had. That this text is what's saved,
  and that it has the right numbers, is only tested.
- Neither the record nor a picture is saved until the system has said that it isn't the file at
  /dev/stdout. That this catches a redirection, even through a link, is only tested.
- A run that has saved the record, and then fails to save a picture or to write its text, warns that
  the record may list its numbers, unless it's cut short. No run warns twice, and none that succeeds
  warns at all. It's only tested that the warning has the right words and numbers, that it follows a
  failure in the record's own save, and that other failed runs don't give it.

**Checked on every puzzle.** It's proved that these hold for any puzzle that passes the checks:
- Its sheet holds together.
- Its answer uses every stamp once, in pieces that each hold together and have the same shape.
- Each piece has exactly one star, if there are stars.
- If it's face up, every piece of its answer can be laid on every other without flipping it.
- No other way to tear the sheet meets the printed conditions.
- No single straight tear solves it, even if the stars are ignored and flips are allowed. A sheet
  for three or four pieces may still tear straight into two equal halves, as 4x7-196 does.
- It has stars only if it would have more than one answer without them.

**Only tested:**
- That a puzzle is found at all, for each number and size of pieces.
- The number of other ways that the key says the stars rule out. It's compared with a slow, plain
  solver for pieces of up to 7 stamps, and with a second solver at every size. Both check the answer
  too. The search's counts are also checked on squares, on every sheet that fits in 4 by 3, and on
  ragged sheets of up to 64 stamps. A face-up key's count is read back from its text and its
  picture, and compared with the second solver's for pieces of up to 8 stamps.
- That a puzzle has no hole, symmetry, rectangular pieces or straight first tear, and that some
  piece is turned or flipped. That's checked on 1,800 puzzles with small pieces, and on two of every
  size.
- That the text and the pictures show the right stamps, stars, letters, tear lines and captions, and
  that the puzzle's own text and picture give no hint of its key, apart from the number that makes
  it again. They're read back at every size. How a ship or a star looks is only checked by eye.
- That the stamps stay on the page, and that the pieces and the words stay apart. The words are
  measured with the widths of Times New Roman and of DejaVu Serif, a wide font that often stands in
  for a missing one. Georgia, which the pages ask for first, hasn't been measured.
- That a series passes over near rectangles, passes over nothing that it shouldn't, and runs out
  just when it should, with or without `--face-up`. It's compared with a slow, plain model.
- That the captions in a face-up puzzle's key speak only of moves and turns.
- That the record keeps its lines through a kill, a power cut, a failing disk, a second run at the
  same time, and a picture with the same name.
- That a record has the same sheets and line numbers, whichever line ends it has.
- That a column shows the right puzzle and answer, and that they fit, even for very long sheets.
- That sheet numbers make the same puzzles as in earlier versions. About 280 of them are checked.
