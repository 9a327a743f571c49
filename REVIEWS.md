# Reviews

## 2027-01-07, of e05639f

**No bug found.** Four gaps could hurt a shop, and are below for the owner to decide.

### What was tried
All of it went through the built C library or `label`.
- 150,000 random jobs and labels, against a separate model of the fewest symbols, the fit and the offset. They had control characters, labels that just fit or are just short, and numbers up to the 64-bit limits. Each code that was made was read back from both ends, and as raw passes with speck sizes up to the largest.
- 60,000 prints at the limits on ink spread and edges that README.md gives. All were read.
- 3.6 million passes over everyday jobs, each with one random white or black streak, or cut short. None gave another job. The wrong jobs below were found by aiming at them.
- Passes of one and four million widths that are made to be slow, and 148,000 passes at once. The time grew in proportion, to half a second at most. A job of five million bytes was encoded too.
- Jobs with a newline, outer spaces or `%n`, and bad numbers as the offset.
- Null slices of size 0, and `read_passes` running out of memory inside `shirtcode_TRY`, in both a build and a release.
- The pattern table, read against Code 128's from memory. No copy of the standard or real scanner was at hand.

### For the owner to decide
Each of these follows the rules as they're written. The worst is first.

1. **An undamaged label can be read as another job, if the sweep misses its beginning.** README.md didn't give this case. A slanted sweep that comes in over the top of the bars sees blank label, and then part of a bar. This one crosses TEE-240000 at 8 units to a module. It comes in at the first bar of "24", and one edge is an eighth of a module out, which is within the limits on a print.
   ```
   100 15 8 8 16 17 15 16 8 16 16 16 16 16 8 16 16 16 16 16 16 16 16 16 8 16 24 24 8 8 8 16 100
   ```
   `label read 1` gives the job `0000`, and so does `label scan` without the two margins. The same cut gives another job for 97 of the 10,000 labels from TEE-240000 to TEE-249999. It's rare, since the sweep has to enter at just that place, and with exact edges no cut of five such labels did it. A second pass that shows the whole code makes it a conflict. Should one pass ever be enough, or should the shop check that a job has the form that it expects?

2. **An offset is often cut to almost nothing, with no refusal.** This is the open question in NOTES.md, and it isn't only about large offsets. On README.md's 50 mm label, `label print TEE-1234 50000 125 0 16` asks for 2 mm. It exits with 0 and moves the code 2 dots, or 0.25 mm: the margins go from 32 and 32 to 34 and 30. The jobs 42 and TEE-20270106-xl stop at 2 dots there too. A shop that doesn't check each label's margins may still print over the pin hole. Should that be refused, or should a strip be kept clear for the hole?

3. **Damage that every pass sees alike can give another job,** as README.md says.
   - With the start symbol worn as in passes.tests, `label read 2` reads polo-0090 as `79767913990090`, in 2 of 2 passes. That blot gives another job for 97 of the 10,000 labels from polo-0000 to polo-9999.
   - With two symbols misread, `label scan` reads TEE-1000 as `ZBE-1000`. The 7th to 18th widths were `3 1 2 3 1 1 1 3 1 1 2 3`, in place of `2 1 3 3 1 1 1 3 2 1 1 3`.

   NOTES.md says that Code 128's own check is enough. That's safe as long as the shop refuses a job that it doesn't know, and few codes are in use.

4. **A long job isn't checked at its 103rd symbol,** as README.md says. In a job of 110 `A`s, with the 103rd one's widths changed to those of `B`, `decode` returns the job with the `B` in it. Should jobs that long be refused?

## 2027-01-07, a second review, of 6b9e02b

**No bug found.** This one looked where the first didn't. It found three more gaps, which are below for the owner to decide. The first review's four still stand.

### What was tried
All of it went through the built C library or `label`. Damage and scanners were simulated.
- The rule for ties, which isn't proved, against a separate model. It held for all 349,524 jobs of up to 9 characters made of a digit, a capital, a small letter and a tab.
- 100,000 codes as another writer might make them, with needless switches and shifts. All were read from both ends.
- Folds that hide part of a label, 1 to 4 dead dots in the print head, scanners with 1 to 4.5 units to a module, and lint or a hairline at each place in a code. Gaps 1 to 3 come from these. Of 8 million prints with dead dots, one gave another job, and it had three.
- Every single streak of up to 15 modules on 400 labels, and 16 million sweeps that cross only a part of a label, with exact edges. None gave another job.
- 300,000 undamaged labels, each with 29 speck sizes from 3/4 of a module to over 4. All were read, and cleaning never made a conflict.
- A scanner whose speed changes smoothly, by 3% to 7% in each symbol. Good prints were all read. With ink and edges at README.md's limits too, up to 3 in 100 were refused, and none was misread.
- Memory, from C. A million rounds of the three calls, which met every refusal, didn't grow the process, and valgrind found no error or leak in 20,000. The inputs were read-only, and next to pages that can't be read. Each allocation of a call was made to fail in turn, inside `shirtcode_TRY`. For a job of a million bytes, `encode` and `decode` took 1.2 times the memory of its widths, and `read_passes` 3.4 times.
- Threads with 16 KB of stack, a result that's freed on another thread, a call after `fork`, and callers built as C99, as C++, statically and as a shared object.
- `label read` with its last pass cut short at each byte, `label` piped into itself, and a closed input or output.

### For the owner to decide
The worst is first.

1. **A fold that hides a whole symbol can give another job.** This isn't among README.md's three kinds of damage, since no symbol is misread and the start is whole. Here the `cut` hides the "00" of TEE-123400:
   ```sh
   label print TEE-123400 200 1 | tail -n 1 | cut -d' ' -f1-48,55- | label scan
   # TEE-1234
   ```
   - With margins, `label read 3` gives TEE-1234 in 3 of 3 passes. A fold down the label's height looks the same to every pass.
   - A last pair of "00" adds nothing to the check symbol, so losing it always passes. Other symbols pass by chance, as when TEE-1936 reads as `TEE1936`. Of the 10,000 labels from TEE-0000 to TEE-9999, 662 have a symbol whose loss gives another job.
   - The fold has to hide about one symbol's width, or several: from 9.7 to 12.8 modules did it above. Of 25 million folds of up to 24 modules on everyday jobs, about 1 in 1,600 gave another job.

   No reader could catch the example, since what's left is exactly the label for TEE-1234. Should README.md list this, and can the shop keep its job codes to one length and refuse any other?

2. **README.md's advice on the speck size leaves much lint unmended.** It says that half a module is a good start, and only warns of sizes that reach the narrowest bar. But the light beside a piece of lint can be a speck too, and then it's joined to the bar first, as the ticket on raw passes asks. This is job 42 at 10 units to a module, with lint of 2 units in its first space:
   ```
   100 20 4 2 4 10 20 30 20 10 10 20 10 30 30 10 30 20 10 30 10 20 30 30 10 10 10 20 100
   ```
   `label read 1 2` gives 42, and `label read 1 5` finds no job. With such lint at each place in the spaces of 1,000 labels, a size of 2 mended all of it, 5 lost 26% of the passes, and 9 lost 65%. None gave another job, so the cost is rescans. Should the advice be to use the smallest size that covers the lint?

3. **A scanner that's too coarse can read a perfect label as another job.** At 1.02 units to a module, rounding adds a unit to two of TEE-9289's widths, and `label scan` gives `TiE-8089`:
   ```
   2 1 1 2 1 4 2 1 3 3 1 1 1 4 2 1 1 3 1 3 2 1 1 3 1 2 2 1 3 2 1 1 3 1 4 1 1 1 1 2 4 3 2 1 2 1 4 1 1 2 1 2 2 3 2 3 3 1 1 1 2
   ```
   That's README.md's case of two misread symbols, with no damage to warn anyone. At about 1 unit to a module, 34 of 300,000 passes gave another job and 16% gave the right one. From 1.5 up none gave another, and from 2.8 up all were read. The narrowest bar guards against this, but it's off unless it's set. Should README.md say how to choose it? A module of 4 of the scanner's units keeps rounding within the limit on edges.
