# Reviews

## 2027-01-07, of e05639f

**No bug found.** Four gaps could hurt a shop, and are below for the owner to decide.

### What was tried
All of it went through the built C library or `label`.
- 150,000 random jobs and labels, against a separate model of the fewest symbols, the fit and the offset. They had control characters, labels that just fit or are just short, and numbers up to the 64-bit limits. Each code that was made was read back from both ends, and as raw passes with speck sizes up to the largest.
- 60,000 prints at the limits on ink spread and edges that README.md gives. All were read.
- 3.6 million passes over everyday jobs, each with one random white or black streak, or cut short. None gave another job. The wrong jobs below were found by aiming at them.
- Passes of one and four million widths that are made to be slow, and 148,000 passes at once. The time grew in proportion, to half a second at most. A job of five million bytes was encoded too.
- Jobs with a newline, outer spaces or `%n`, and bad numbers as the offset.
- Null slices of size 0, and `read_passes` running out of memory inside `shirtcode_TRY`, in both a build and a release.
- The pattern table, read against Code 128's from memory. No copy of the standard or real scanner was at hand.

### For the owner to decide
Each of these follows the rules as they're written. The worst is first.

1. **An undamaged label can be read as another job, if the sweep misses its beginning.** README.md didn't give this case. A slanted sweep that comes in over the top of the bars sees blank label, and then part of a bar. This one crosses TEE-240000 at 8 units to a module. It comes in at the first bar of "24", and one edge is an eighth of a module out, which is within the limits on a print.
   ```
   100 15 8 8 16 17 15 16 8 16 16 16 16 16 8 16 16 16 16 16 16 16 16 16 8 16 24 24 8 8 8 16 100
   ```
   `label read 1` gives the job `0000`, and so does `label scan` without the two margins. The same cut gives another job for 97 of the 10,000 labels from TEE-240000 to TEE-249999. It's rare, since the sweep has to enter at just that place, and with exact edges no cut of five such labels did it. A second pass that shows the whole code makes it a conflict. Should one pass ever be enough, or should the shop check that a job has the form that it expects?

2. **An offset is often cut to almost nothing, with no refusal.** This is the open question in NOTES.md, and it isn't only about large offsets. On README.md's 50 mm label, `label print TEE-1234 50000 125 0 16` asks for 2 mm. It exits with 0 and moves the code 2 dots, or 0.25 mm: the margins go from 32 and 32 to 34 and 30. The jobs 42 and TEE-20270106-xl stop at 2 dots there too. A shop that doesn't check each label's margins may still print over the pin hole. Should that be refused, or should a strip be kept clear for the hole?

3. **Damage that every pass sees alike can give another job,** as README.md says.
   - With the start symbol worn as in passes.tests, `label read 2` reads polo-0090 as `79767913990090`, in 2 of 2 passes. That blot gives another job for 97 of the 10,000 labels from polo-0000 to polo-9999.
   - With two symbols misread, `label scan` reads TEE-1000 as `ZBE-1000`. The 7th to 18th widths were `3 1 2 3 1 1 1 3 1 1 2 3`, in place of `2 1 3 3 1 1 1 3 2 1 1 3`.

   NOTES.md says that Code 128's own check is enough. That's safe as long as the shop refuses a job that it doesn't know, and few codes are in use.

4. **A long job isn't checked at its 103rd symbol,** as README.md says. In a job of 110 `A`s, with the 103rd one's widths changed to those of `B`, `decode` returns the job with the `B` in it. Should jobs that long be refused?
