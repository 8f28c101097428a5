# Reviews
The owner has since settled all ten questions below. README.md and NOTES.md say what holds today.

## 2027-01-08, at 0462856
**No bug found.** But `--face-up` knowingly departs from its ticket, and that costs more than
README.md says. It's the first question below.

### What I tried
- 1,772 puzzles in series of every size, with and without `--stars` and `--face-up` (both together
  up to size 9). A separate checker read back the text and all three pictures: stamps, stars, tints,
  tears, captions, conditions, last time's answer and fit. I looked at one of each in a browser.
- For the 520 of those up to size 8, a separate solver agreed on the one answer and the number of
  rivals, and a model of README.md's rules chose the same seeds.
- The largest seed, numbers out of range, empty and odd paths, and a full standard output.
- Records that are a folder, a pipe, a link, UTF-16, cut short, 500 lines long, replaced during the
  run or named like a picture. Twelve runs at once on one record repeated no number. Sixty runs with
  a timed kill lost no line and saved no unrecorded puzzle.

### For the owner to decide
1. **Should `--face-up` pass over a puzzle whose stars it makes needless?** (NOTES.md's first
   question.) It does, so `--face-up --seed 17` gives seed 19, though 17 needs no flip. The ticket
   doesn't list that reason, but SPEC.md adds stars only when they're needed. The cost is that a
   starred, face-up column runs out even at the default size:
   - `--stars --face-up --count 12 --seed 0` exits 1 with "found 3 of 12". Going by the ticket
     alone, it would give seeds 0, 6, 7, 8, 10, 14, 17, 27, 29, 43, 44 and 53.
   - It ran out from all ten seeds that I tried, and seven of them, such as 100000, found just one.
   - Of the first 10,000 starred seeds, 5,306 need no flip, and they have 129 different sheets. Only
     240 are kept, with 12 sheets, and 237 of those share one piece, so can't follow each other.
   - `--size 11 --stars --face-up --seed 0` runs out after 21 s, though seed 0 needs no flip.
2. **Should a face-up key count rivals that need a flip?** (NOTES.md's second question.)
   `-p 4 -n 6 --stars --face-up -s 15 --answer` says that the stars rule out 3 other ways. Readers
   who keep to the printed conditions can't find them all.
3. **Are these silent waits acceptable?** README.md warns of both. The times are for a release
   build, with up to four runs at once on four cores.
   - With a record of `4x16-stars-1` to `4x16-stars-24`, `-p 4 -n 16 -s 100 --record FILE` takes
     94 s, against about a second or less with no record. Each such line adds to every later run of
     that size.
   - `-p 2 -n 11 --stars --face-up -s 0` takes 152 s to run out.
4. **Should a record with CR alone as its line end be read, or refused?** No ticket covers those old
   Mac line ends. Given `3x7-1 Jan\r3x7-2 Feb\r`, `--seed 2 --record FILE` repeats 3x7-2 with no
   warning, as the rest of the file counts as January's note.
5. **Should a puzzle stay in the record when its column can't be saved?** The ticket for series says
   so. But after a run whose `--out` named a file, running it again with a good folder made a new
   puzzle, whose "Last time's answer" was for the one that readers never saw. The editor has to
   delete the record's last line first, and the error doesn't say so.
6. **May a picture be replaced by one that says something else?** `-s 4 -o DIR` and then
   `-s 4 --face-up -o DIR` changes the condition in `3x7-4-puzzle.svg`, as README.md warns. Also,
   `--count 1 -s 1 -o DIR` replaces a recorded puzzle's column with one that lacks last time's
   answer.

## 2027-01-08, at c01759a
**No bug found.** This review looked where the one above didn't, and its questions are still open.

### What I tried
- 8,340 puzzles of every size from random seeds, half of them drawn from all 64 bits. A separate
  solver agreed on the one answer and the number of rivals, also for the 2,340 above size 8. None
  had a hole, a symmetry or a straight first tear, and the slowest took 7.5 s.
- `--stars --face-up` on the 54 of those above size 9 that the solver said it should keep. Only the
  condition and the last line changed.
- 210 runs on nine growing records that mixed sizes, stars and `--face-up`, often with as many
  stamps in different numbers of pieces. A model agreed on every seed, record and previous number.
- 357 runs beside a build from before `--face-up`, and 312 of them beside one from before series.
  The text, pictures and records were the same, byte for byte.
- 717 runs of a series, each with one real file call failed or killed, taking every call in turn.
  None lost a line, left half a picture, let out an unrecorded puzzle or stopped the next run.
- 40 odd records, such as ones with tabs, look-alike characters or a 5 MB note. Odd spellings of
  options, paths that aren't UTF-8, pictures that are links, and twelve runs saving to one folder.
- 369 pictures with 20-digit seeds, put in one web page and measured by a browser. Nothing was off
  its page, and no words or drawings overlapped. I looked at three columns in gray.
- Ten years of monthly runs on one record, for eight sets of options. One ran out: see question 8.

I didn't try a record that its user may not write, as I ran as root, or the font Georgia.

### For the owner to decide
7. **May a run that fails on its record still add to it?** README.md warns of this, but the ticket
   for series and NOTES.md say that the record is left as it was. With the sync after the record's
   rename made to fail, `-s 1 --count 2 --record r -o o` exits 1 with `"r": the system reported an
   error`. It prints and saves nothing, but both numbers are in the record, and the error doesn't
   say so. So the next column's "Last time's answer" is for a puzzle that nobody saw.
8. **Are six starred sheets enough for two pieces of the default size?**
   `-p 2 --stars --count 12 -s 0` exits 1 with "found 6 of 12", and a monthly column stops in its
   seventh month. That follows the ticket, as the first 3,000 seeds have just six sheets. README.md
   warns of it only with `--face-up`. With `--size 8`, all twelve are found.
9. **How small may the letters in last time's answer be?** After a tall sheet they're tiny, though
   the ticket asks only that they fit. With a record of `4x12-stars-598437`, `-s 1 --record r -o o`
   draws stamps of 3.1 mm, with letters of about 5 points, or 4 points in white on a star.
10. **Should a run notice that its record is open, or has a second name?** The record is replaced by
    a new file, which keeps it safe from a crash, but has two silent effects:
    - `--record r >> r` exits 0 and records the number, but the puzzle's text is lost.
    - If `a` holds `3x7-1` and `b` is a hard link to it, `-s 1 --record a` and then
      `-s 1 --record b` both give 3x7-2.
