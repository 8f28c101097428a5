# Reviews

## 2027-01-08, at 0462856
**No bug found.** But `--face-up` knowingly departs from its ticket, and that costs more than
README.md says. It's the first question below.

### What I tried
- 1,772 puzzles in series of every size, with and without `--stars` and `--face-up` (both together
  up to size 9). A separate checker read back the text and all three pictures: stamps, stars, tints,
  tears, captions, conditions, last time's answer and fit. I looked at one of each in a browser.
- For the 520 of those up to size 8, a separate solver agreed on the one answer and the number of
  rivals, and a model of README.md's rules chose the same seeds.
- The largest seed, numbers out of range, empty and odd paths, and a full standard output.
- Records that are a folder, a pipe, a link, UTF-16, cut short, 500 lines long, replaced during the
  run or named like a picture. Twelve runs at once on one record repeated no number. Sixty runs with
  a timed kill lost no line and saved no unrecorded puzzle.

### For the owner to decide
1. **Should `--face-up` pass over a puzzle whose stars it makes needless?** (NOTES.md's first
   question.) It does, so `--face-up --seed 17` gives seed 19, though 17 needs no flip. The ticket
   doesn't list that reason, but SPEC.md adds stars only when they're needed. The cost is that a
   starred, face-up column runs out even at the default size:
   - `--stars --face-up --count 12 --seed 0` exits 1 with "found 3 of 12". Going by the ticket
     alone, it would give seeds 0, 6, 7, 8, 10, 14, 17, 27, 29, 43, 44 and 53.
   - It ran out from all ten seeds that I tried, and seven of them, such as 100000, found just one.
   - Of the first 10,000 starred seeds, 5,306 need no flip, and they have 129 different sheets. Only
     240 are kept, with 12 sheets, and 237 of those share one piece, so can't follow each other.
   - `--size 11 --stars --face-up --seed 0` runs out after 21 s, though seed 0 needs no flip.
2. **Should a face-up key count rivals that need a flip?** (NOTES.md's second question.)
   `-p 4 -n 6 --stars --face-up -s 15 --answer` says that the stars rule out 3 other ways. Readers
   who keep to the printed conditions can't find them all.
3. **Are these silent waits acceptable?** README.md warns of both. The times are for a release
   build, with up to four runs at once on four cores.
   - With a record of `4x16-stars-1` to `4x16-stars-24`, `-p 4 -n 16 -s 100 --record FILE` takes
     94 s, against about a second or less with no record. Each such line adds to every later run of
     that size.
   - `-p 2 -n 11 --stars --face-up -s 0` takes 152 s to run out.
4. **Should a record with CR alone as its line end be read, or refused?** No ticket covers those old
   Mac line ends. Given `3x7-1 Jan\r3x7-2 Feb\r`, `--seed 2 --record FILE` repeats 3x7-2 with no
   warning, as the rest of the file counts as January's note.
5. **Should a puzzle stay in the record when its column can't be saved?** The ticket for series says
   so. But after a run whose `--out` named a file, running it again with a good folder made a new
   puzzle, whose "Last time's answer" was for the one that readers never saw. The editor has to
   delete the record's last line first, and the error doesn't say so.
6. **May a picture be replaced by one that says something else?** `-s 4 -o DIR` and then
   `-s 4 --face-up -o DIR` changes the condition in `3x7-4-puzzle.svg`, as README.md warns. Also,
   `--count 1 -s 1 -o DIR` replaces a recorded puzzle's column with one that lacks last time's
   answer.
