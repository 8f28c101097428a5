# Tear Into Equal Shapes

`tear` makes dissection puzzles for a stamp club's bulletin. A ragged sheet of stamps has to be torn
along its perforations into two, three or four pieces of the same shape, and there's only one way to
do it. If a sheet could be divided in other ways, some stamps become stars, which must go one to a
piece. The program prints each puzzle as text, and can save it and its key as SVG pictures.

## A first puzzle
Build the program with `stet release -o out/tear`. By itself, `out/tear` prints a random puzzle.
This command prints a particular one, and then its answer:

    $ out/tear --stars --seed 1 --answer
    Tear Into Equal Shapes

    Tear this sheet along its perforations into three pieces of the same shape.
    Use all 21 stamps. Each piece must hold together by the sides of its stamps.
    A piece may be turned or flipped over to match another.
    Each piece must have exactly one star, which can be anywhere in it.
    There is only one way to do it.

                #
        # # * # # *
      # # # * # # #
        # # # # # #
                  #

    Each of the three pieces has 7 stamps.
    The stars rule out 1 other way to tear the sheet into equal shapes.

                A
        B B B*B A A*
      C C B C*B B A
        C C C C A A
                  A

    To make it again: tear --pieces 3 --size 7 --stars --seed 1

Each puzzle has a sheet number, made of its options and its seed, and this one's is `3x7-stars-1`.
The same number always makes the same puzzle.

So that a puzzle is worth solving, its sheet has no holes and no symmetry, and its pieces aren't
rectangles. At least one piece is turned or flipped, and no piece or group of pieces comes off with
one straight tear.

## The monthly column
Each month, the editor runs one command, which makes the next puzzle:

    out/tear --record printed.txt --out march

The record, `printed.txt`, lists the puzzles that have been used, and is made if it's missing. The
run chooses a puzzle that repeats none of them, and adds its number to the record. It then saves
three pictures in `march/`, and prints the puzzle. For sheet `3x7-1`, the pictures are these:

- `3x7-1-column.svg` is for the bulletin, and is 130 mm wide and 190 mm high. It has the puzzle, and
  below it the answer to the previous one, if there was one, with a letter on every stamp.
- `3x7-1-puzzle.svg` has the puzzle alone.
- `3x7-1-key.svg` tints the pieces, marks the tears and shows the pieces apart.

To make a year's puzzles at once, add `--count 12`.

### The record
The record is text that you can edit. Each line has a sheet number, and then perhaps a space and a
note. Blank lines and lines that start with `#` are ignored. LF, CR LF and CR alone each end one
line, in any mix.

    # Printed so far
    3x7-5 January
    4x9-stars-12 February, a hard one

**Never send the program's output to the record.** With `> printed.txt`, the shell empties the record
before the program can refuse, and its lines are lost. With `>> printed.txt`, the record is safe: the
run fails, and prints, saves and records nothing.

Don't give a record a second name by a hard link. Each run replaces the file, so the two would drift
apart, and a sheet could repeat.

### How the puzzles are chosen
A run with `--record` or `--count` makes a *series*. It tries the given seed, or a random one, and
then each next seed. Each seed makes the puzzle that it would alone, which is passed over if:
- its sheet has the outline of any earlier one in the record or the series, even turned or flipped;
- its pieces have the shape of the previous puzzle's, whose answer is printed beside it;
- its sheet is only one or two stamps short of the smallest rectangle around it; or
- `--face-up` is given, and would pass over it.

## Options

| Option | What it does |
|-|-|
| `-p`, `--pieces N` | Sets the number of pieces, from 2 to 4. The default is 3. |
| `-n`, `--size N` | Sets the stamps in each piece, from 4 to 16. The default is 7. Larger is usually harder. |
| `--record FILE` | Makes a series that follows the sheets in this file, and adds its numbers there. |
| `--count N` | Makes a series of 1 to 60 puzzles, in which no sheet repeats. |
| `-o`, `--out FOLDER` | Saves each puzzle and its key as pictures, and in a series its column too. |
| `--answer` | Prints the answer too. |
| `-s`, `--seed N` | Makes the same puzzle each time. Each run prints the options that repeat it. |
| `--stars` | Keeps looking until a sheet needs stars. Without it, only a few sheets have them. |
| `--face-up` | Tries each next seed until no piece has to be flipped over. |

### Face-up puzzles
With real stamps, a flipped piece lies gum side up. With `--face-up`, the text, the puzzle's picture
and the column say "A piece may be turned to match another, but not flipped over." The run tries the
given seed, or a random one, and then each next seed. A puzzle is passed over if:
- its answer needs a flipped piece; or
- it has stars that would no longer be needed, as they rule out only divisions with a flipped piece.

For example, seeds 2 and 3 need a flip, so `out/tear --face-up --seed 2` prints the puzzle of seed 4.

A seed keeps its sheet, stars, answer and sheet number. So its pictures have the same names as
without `--face-up`, and replace those in the same folder. But where its key says how many other
ways the stars rule out, it counts only those that need no flip.

## Limits and failures
**Some runs are slow.** Most puzzles take well under a second, but four pieces of 15 or 16 stamps
with `--stars` can take 15 seconds or more, and `--stars --face-up` with large pieces can take
minutes. Each run also makes the record's last puzzle again, and all those with as many stamps as the
new ones. For 500 default puzzles that takes about a tenth of a second, but a large puzzle takes as
long as it first did.

**A run can run out.** A series or a `--face-up` run gives up if 1,000 seeds in a row are passed
over, for any mix of reasons, or there are no more seeds. Larger pieces give more sheets, but may not
help with `--stars --face-up`. That leaves few puzzles, so it often runs out with two pieces, and its
error says to try without `--stars`. A starred series with two pieces can run out even without
`--face-up`: at the default size, the first 3,000 seeds have six sheets.

**A failed run may already have recorded its puzzles.** The record is saved first, then the pictures,
and only then is anything printed. So if a run runs out, or its record has a wrong line or can't be
read or written, nothing is printed and no picture is saved. But if a picture can't be saved or the
text can't be written, the new numbers stay in the record, and the error is followed by a line that
names them:

    tear: the record may now list 3x7-1, 3x7-2; delete any that you won't publish

If they stay, the next column may give the answer to a puzzle that nobody saw. A failure while the
record is being saved gives that line too. It's then uncertain whether the numbers are there, so
look. A run that's cut short, as by a kill or a closed pipe, may record puzzles without saying so.

| Exit code | What it means |
|-|-|
| 1 | The run ran out, the record couldn't be used, or a picture couldn't be saved. |
| 2 | An option is wrong. |
| 101 | The text couldn't be written. |
| 141 | The text was sent to a closed pipe. |

## How sure it is
**The main promise is that every puzzle has exactly one answer.** The program searches each sheet for
every way to divide it, and checks that only the key's way meets the printed conditions. That search
is proved to miss no way, for any sheet of up to 64 stamps, which is the largest that it makes.

Below, *proved* means that `stet prove` shows it for every input. *Checked* means that the program
checks each puzzle as it makes it, and that it's proved of any puzzle that passes. *Tested* means that
`stet test --scripts` tries it on examples. Reading the options and the record, and turning a puzzle
into text or SVG, are only tested.

### A puzzle
These things are checked on every puzzle:
- Its answer uses every stamp once, in pieces that each hold together and have the same shape, and no
  other way to tear the sheet meets the printed conditions.
- Its sheet holds together.
- It has stars only if it would have more than one answer without them, and then each piece has
  exactly one.
- If it's face up, every piece of its answer can be laid on every other without flipping it.
- No single straight tear solves it, even if the stars are ignored and flips are allowed. A sheet for
  three or four pieces may still tear straight into two equal halves, as 4x7-196 does.

These are proved:
- A puzzle has the number and size of pieces that were asked for, and stars if they were asked for.
- Every star is on the sheet. A puzzle lists its stamps and stars row by row, so their order can't
  hint at the answer.
- The list of an answer's tears has every perforation between two pieces, and no other.

These are only tested:
- A puzzle is found at all, for each number and size of pieces.
- The key has the right count of other ways that the stars rule out. The count and the answer are
  compared with a slow, plain solver for pieces of up to 7 stamps, and with a second solver at every
  size. A face-up key's count is read back from its text and its picture, and compared with the
  second solver's for pieces of up to 8 stamps. The search's counts are also tried on squares, on
  every sheet that fits in 4 by 3, and on ragged sheets of up to 64 stamps.
- A puzzle has no hole, symmetry, rectangular pieces or straight first tear, and some piece is turned
  or flipped. That's tried on 1,800 puzzles with small pieces, and on two of every size.
- Sheet numbers make the same puzzles as in earlier versions. About 280 of them are tried.

### Which puzzles are chosen
These are proved, supposing that each recorded number makes a puzzle:
- A series that doesn't run out has as many puzzles as were asked for, and each is the one that its
  sheet number makes alone. None repeats an earlier sheet or the previous puzzle's piece, even turned
  or flipped.
- With `--face-up`, every new puzzle forbids flips, and without it none does. A seed has the same
  sheet, stars and answer either way.
- A run that isn't a series uses the given seed. With `--face-up`, it goes on to the first seed that
  isn't passed over, and runs out only after trying 1,000 seeds or the largest one.

These are only tested, against a slow, plain model:
- A series uses the options that were given for all of its puzzles, passes over near rectangles, and
  runs out just when it should.
- Neither a series nor `--face-up` passes over a puzzle that it should keep.

### The record and failed runs
These are proved:
- With `--record`, no puzzle is printed and no picture is saved until the record has been saved.
- Adding numbers to a record's text keeps every byte that it had.
- Neither the record nor a picture is saved until the system has said that it isn't the file at
  /dev/stdout.
- A closed pipe on standard output, as after `| head`, can't stop the program while a picture or the
  record is still to be saved.
- A run that has saved the record, and then fails to save a picture or to write its text, warns that
  the record may list its numbers, unless it's cut short. No run warns twice, and none that succeeds
  warns at all.

These are only tested:
- The longer text is what's saved as the record, and it has the right numbers. All the pictures are
  saved too.
- The record keeps its lines through a kill, a power cut, a failing disk, a second run at the same
  time, and a picture with the same name.
- A record has the same sheets and line numbers, whichever line ends it has.
- Asking about /dev/stdout catches a redirection, even through a link.
- The warning has the right words and numbers, and follows a failure in the record's own save. Other
  failed runs don't give it.

### The text and the pictures
All of these are only tested:
- The text and the pictures show the right stamps, stars, letters, tear lines and captions, which are
  read back at every size. A face-up key's captions speak only of moves and turns. How a ship or a
  star looks is only judged by eye.
- The puzzle's own text and picture give no hint of its key, apart from the number that makes it
  again.
- A column shows the right puzzle and answer, and they fit, even for very long sheets.
- The stamps and the words stay on the page, and the pieces and the words stay apart. The words are
  measured with the widths of Times New Roman and of DejaVu Serif, a wide font that often stands in
  for a missing one. Georgia, which the pages ask for first, hasn't been measured.

### Where to look
The rules are defined in src/rules.stet, and the reasons that the search misses nothing are in
src/proofs/. The claims about a puzzle are in src/puzzles.stet, those about choosing are in
src/requests.stet and src/series.stet, and those about a whole run are in src/main.stet, which is the
place to start reading. A module's tests are beside it, the tests of whole runs are in src/runs/, and
the scripts in test/ run the built program.
