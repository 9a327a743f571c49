# shirtcode

In a print-on-demand shop, each blank shirt carries a small barcode label that ties it to its artwork. The label holds a *job code*, which is any ASCII text that isn't empty, such as TEE-1234. This library works out the bars to print for a job code, and later reads the job code back from a scan of them. It's written in Stet and called from C. Your program keeps the printer and the scanner.

The barcode is Code 128, and this page uses a few of its terms:
- A *module* is the width of a code's narrowest bar. Every bar and space is 1 to 4 modules wide, and the library makes a module a whole number of the printer's *dots*.
- A *symbol* is three bars and three spaces, which are 11 modules wide together. Most symbols stand for one character or for a pair of digits.
- A *code* is a start symbol, the symbols that spell the job code, a check symbol and a stop. The *check symbol* is worked out from those before it, so that a reader can catch one that it has misread.
- A *margin* is the blank label on each side of a code. Code 128 needs it to be at least 10 modules wide.
- There are three *sets* of characters, and one of them packs digits in pairs. A *switch* is a symbol that changes the set, and a *shift* changes it for one character. The library chooses them so that a code has the fewest symbols.

A damaged label or a poor scan is usually refused, but it can be read as another job. So before you rely on the library, read "How a wrong job can be read".

## Print a label and read it back
hosts/c/label.c is a small program that calls the library, with standard output for its printer and standard input for its scanner. Build it from this folder:
```sh
stet build --lib c shirtcode.stet -o dist/c    # To ship, write release in place of build.
cc -O2 -iquote dist/c hosts/c/label.c dist/c/libshirtcode.a -pthread -o dist/label
```
`label print` takes a job code, the label's width and the size of a dot. This makes the code for job 42 on a 20 mm label with dots of 0.125 mm, both given in micrometres. The second line that it prints has the width of each bar and space in dots, beginning with a bar.
```sh
dist/label print 42 20000 125
# margins 34 and 34 dots, module 2
# 4 2 2 4 6 4 2 2 4 2 6 6 2 6 4 2 6 2 4 6 6 2 2 2 4
```
`label scan` reads such widths back into the job code. The second example does both steps, on a 50 mm label that may have no bar under 0.25 mm.
```sh
echo 4 2 2 4 6 4 2 2 4 2 6 6 2 6 4 2 6 2 4 6 6 2 2 2 4 | dist/label scan
# 42

dist/label print TEE-20270106-xl 50000 125 250 | tail -n 1 | dist/label scan
# TEE-20270106-xl
```

## Call it from C
The library has three calls.
- `shirtcode_encode` takes an ASCII job code, a label's width, the size of a printer dot and, if you like, the narrowest bar that you'll accept, all in any one unit. An offset in dots can move the code from the middle of the label. It returns a left margin, the widths of the bars and spaces, a right margin, and how far the code really moved, all in dots.
- `shirtcode_decode` takes the measured widths from the first bar to the last, without the margins, as whole numbers in any one unit and in either direction. It returns the job code.
- `shirtcode_read_passes` takes any number of the scanner's raw passes, with their margins, cloth and lint, how many have to agree, and a speck size. It returns the job code, and how many passes showed it.

None of them keeps any state, so any thread may call them. The generated shirtcode.h lists the ways in which each can refuse.

This program makes a code and reads it back:
```c
#include <stdio.h>
#include "shirtcode.h"

int main(void) {
  shirtcode_Bytes job = {.data = (const uint8_t *)"TEE-1234", .size = 8};
  shirtcode_Label label = {.width = 50000, .dot_size = 125};
  shirtcode_BarcodeOrEncodeError made = shirtcode_encode(job, &label);
  if (made.kind != shirtcode_BarcodeOrEncodeError_ok) return 1;  // made.failed says why.

  // A printer would skip made.ok.left_margin dots, and then draw these, beginning with a bar.
  shirtcode_IntSlice widths = {.data = made.ok.widths.data, .size = made.ok.widths.size};

  shirtcode_U8ListOrScanError read = shirtcode_decode(widths);
  shirtcode_drop_Barcode(&made.ok);
  if (read.kind != shirtcode_U8ListOrScanError_ok) return 1;

  fwrite(read.ok.data, 1, read.ok.size, stdout);  // It has no zero byte at its end.
  shirtcode_drop_U8List(&read.ok);
}
```

## Choose the narrowest bar
To refuse bars that are too fine for your scanner, add a limit to the label, as in `.narrowest_bar = 250`. Zero means no limit, and is what an initializer that leaves it out gives. If you fill in a label field by field, set this one too.

The *least module* is the fewest whole dots that are at least as wide as the limit, and is never under one dot. A job that doesn't fit at the least module is refused as `too_wide`, with the fewest dots across a label that would take it, or `INT64_MAX` if it needs more than that.

**Set the limit to at least 4 of your scanner's units,** converted to the label's unit. The scanner's unit is the distance on the label that it measures as a width of 1. With 4 of them to a module, rounding an edge to a unit puts it out by an eighth of a module at most, which is the limit on edges under "What's proved". That leaves nothing over, so set it higher if your printer's edges are uneven too.

Say that the scanner measures 300 units to an inch, and the label is in micrometres. A unit is 25,400 / 300, or just under 85, so the narrowest bar is 4 × 85 = 340. With dots of 125, that makes the least module 3 dots. This job is then refused on a 20 mm label, and fits on a 50 mm one:
```sh
dist/label print TEE-9289 20000 125 340 | head -n 1
# the code needs a label 396 dots wide

dist/label print TEE-9289 50000 125 340 | head -n 1
# margins 32 and 32 dots, module 3
```
**No limit is set unless you set one,** so a module may be as little as one dot. That can be too fine for your scanner, which is one of the ways under "How a wrong job can be read".

## Move the code
To keep the code away from a pin hole, add an offset to the label, as in `.offset = 5`. It's in printer dots, and may be any signed 64-bit integer. A positive one moves the code to the right, and a negative one to the left. Zero leaves it in the middle, and is what an initializer that leaves it out gives. If you fill in a label field by field, set this one too.

`label print JOB LABEL_WIDTH DOT_SIZE [NARROWEST_BAR [OFFSET]]` takes it last:
```sh
dist/label print 42 20000 125 0 5
# margins 39 and 29 dots, module 2
# 4 2 2 4 6 4 2 2 4 2 6 6 2 6 4 2 6 2 4 6 6 2 2 2 4

dist/label print 42 20000 125 0 -100
# the offset was cut from -100 to -14
# margins 20 and 48 dots, module 2
# 4 2 2 4 6 4 2 2 4 2 6 6 2 6 4 2 6 2 4 6 6 2 2 2 4
```
**The code may move less than you ask.** It stops when the margin ahead is down to the 10 modules that Code 128 needs, so the second one here moved 14 dots, and not 100. An offset never makes the bars narrower or gets a job refused. The room to move depends on the job as well as the label, and may be none.

When an offset is cut, `label print` writes that line on standard error, and still prints the code and exits with 0. In your own program, **check `moved_dots` before you print.** It's how far the code really moved from the middle, positive to the right and negative to the left:
```c
#include <stdio.h>
#include "shirtcode.h"

int main(void) {
  shirtcode_Bytes job = {.data = (const uint8_t *)"TEE-1234", .size = 8};
  shirtcode_Label label = {.width = 50000, .dot_size = 125, .offset = 16};
  shirtcode_BarcodeOrEncodeError made = shirtcode_encode(job, &label);
  if (made.kind != shirtcode_BarcodeOrEncodeError_ok) return 1;

  if (made.ok.moved_dots != label.offset) {
    // The code may not clear the hole. Here it moves 2 dots, and not 16.
    printf("it only moved %lld dots", (long long)made.ok.moved_dots);
  }
  shirtcode_drop_Barcode(&made.ok);
}
```

## Read raw passes
A *pass* is the widths of all that one sweep saw, light and dark in turn. It begins and ends with light. Those two widths may be zero, the rest are positive, and their sum fits in a signed 64-bit integer.

A pass *shows* a job if `decode` reads that job in some stretch of it that has a light margin of at least 7 modules on each side. Everything else is ignored, including damaged codes and GS1 labels. Each pass is tried as it's given, and also *cleaned*: light specks are joined with the dark on both sides, and then the dark specks that are left are joined with the light.

`label read PASSES_NEEDED [SPECK_SIZE]` takes a pass on each line. The first one here has cloth and lint before the label, the second has a hairline in a bar, and the third missed the label.
```sh
dist/label read 2 2 <<END
0 500 40 15 100 20 10 10 20 30 20 10 10 20 10 30 30 10 30 20 10 30 10 20 30 30 10 10 10 20 100
100 20 10 10 20 14 2 14 20 10 10 20 10 30 30 10 30 20 10 30 10 20 30 30 10 10 10 20 100
900
END
# 2 of 3 passes
# 42
```
From C, each pass is a slice:
```c
#include <stdio.h>
#include "shirtcode.h"

int main(void) {
  int64_t across[] = {9, 2, 1, 1, 2, 3, 2, 1, 1, 2, 1, 3, 3, 1, 3, 2, 1, 3, 1, 2, 3, 3, 1, 1, 1, 2, 9};
  int64_t missed[] = {90};
  shirtcode_IntSlice sweeps[] = {{across, 27}, {missed, 1}, {across, 27}};
  shirtcode_IntSliceSlice passes = {.data = sweeps, .size = 3};

  int64_t passes_needed = 2, speck_size = 0;
  shirtcode_SightingOrPassError read = shirtcode_read_passes(passes, passes_needed, speck_size);
  if (read.kind != shirtcode_SightingOrPassError_ok) return 1;  // read.failed says why.

  printf("%.*s in %d passes", (int)read.ok.job.size, read.ok.job.data, (int)read.ok.pass_count);
  shirtcode_drop_Sighting(&read.ok);
}
```

To choose the two settings:
- **Passes needed.** Start with 2 or 3. A higher number is safer, and means more rescans. "How a wrong job can be read" says what agreement catches.
- **Speck size.** It's in the passes' unit, and 0 means none. Use the smallest size that covers the lint and hairlines that you see. A larger one mends less, and so costs rescans: the light between a piece of lint and a bar then counts as a speck too, and light specks are joined first, so the lint becomes part of the bar. A size that reaches the narrowest bar or space joins the code's own widths, and stops mending anything, though a clean pass still shows its job.

**Any other plain Code 128 label in view is a conflict,** such as a second shirt's or a supplier's, since the library can't tell it from a job's. The call then refuses, however many passes agree, so cover that label or take it away.

## How a wrong job can be read
A job code has no fixed form or check digit of its own, so the only check on one scan is Code 128's check symbol. Some damage and some poor scans get past it. Two habits help:
- **Keep all of your job codes to one length, and have your program refuse a job of another length, or one that it doesn't know.** The library checks neither. It's still possible for damage to give a job of the right length that's in use too.
- **Ask for at least 2 passes, and have the sweeps cross the label at different heights,** so that they don't all meet the same flaw. With 1, a single misread pass can give another job if no other pass shows the right one. Agreement only catches a flaw that some pass misses, so it doesn't help with a streak or a fold down the label's whole height.

These are the ways that are known, and there may be others. The last two need no damage at all.

**A fold hides one or more whole symbols.** Losing a last "00" that's packed as one symbol always passes the check, since that symbol adds nothing to it. The same goes for a last space, and other losses can pass by chance. Here the `cut` stands for a fold that hides the "00" of TEE-123400:
```sh
dist/label print TEE-123400 200 1 | tail -n 1 | cut -d' ' -f1-48,55- | dist/label scan
# TEE-1234
```
What's left is exactly the code for TEE-1234, so no reader could tell, and every pass sees the same fold. Check the job's length, and that you know it.

**Two or more symbols are misread.** About 1 in 100 scans with two misread symbols passes the check. The proofs don't rule that out for one smudge that covers parts of two symbols, adds or removes bars, or joins a neighbor whose own edges are out. Ask for passes at different heights, and refuse a job that you don't know, since its length may be right.

**The start symbol is rubbed off, but for a blot that touches the next bar.** The label for polo-0090 then reads as 79767913990090. In a raw pass, slivers of the symbol may be left too, if the gap after them is wide enough for a margin. The same can happen to a later symbol. Either way, what's left has to pass the check by chance, which about 1 in 100 do. A pass that misses the damage makes it a conflict. In case none does, check the job's length, and that you know it.

**The 103rd symbol after the start is misread,** or the 206th and so on, since Code 128's check ignores those. That takes a job of about 70 characters or more, so keep your job codes well under that.

**The sweep misses the label's beginning,** as a slanted one may. The first symbol that it meets can look like a start, and TEE-240000 can then read as 0000. That's rare, but `decode` can't catch it, and `read_passes` only does if another pass shows the right job or too few agree. So ask for at least 2 passes.

**The scanner is too coarse for the bars.** A scan with fewer than 4 of the scanner's units to a module may be refused, or give another job, since rounding can have two symbols misread. At about one unit to a module, TEE-9289 has been read as TiE-8089. Set a limit, as "Choose the narrowest bar" describes.

## What's proved
Stet's prover checks each of these for every input, when you run `stet prove`.

These hold of writing with `encode`:
- No run of symbols spells the job code in fewer, whatever switches and shifts it uses.
- Each width is its entry in the pattern table times one whole number of dots.
- Each margin is at least 10 modules. With its margins, the code covers exactly the label's whole dots.
- The code moves from the middle by exactly its offset, unless the margin ahead gets down to 10 modules first, where it stops. With an offset of zero it's centered, with any odd dot on the right.
- The move that a code reports is exactly its left margin less the left margin with no offset. It differs from the offset only when the margin ahead is down to 10 modules.
- Whatever the offset, a job gets the same widths and module as with none, or the same refusal.
- The module is the widest that fits: with one more dot, the code and its margins would run off the label.
- No bar or space is narrower than the limit. A job that's accepted under a limit gets the same code as with none.
- On a label with a positive width and dot size, and a limit that isn't negative, an ASCII job that isn't empty is refused exactly when it wouldn't fit with its margins at the least module. Any other job or label is refused. A refusal gives the first reason that applies, with the right position or number of dots.
- With the same dot size and limit, a job that's refused as too wide is refused on any label of fewer dots than the refusal gives. It's accepted on any label of that many or more, unless the number is `INT64_MAX`.
- Checking whether a job fits takes no memory, however long it is.

These hold of reading with `decode`:
- The widths that `encode` returns decode to the same job code, from either end.
- Another writer's code is read too, from either end, whatever sets, switches and shifts it uses to spell a job code.
- Any such code is still read if every edge is up to an eighth of a module out, and ink has also made the bars wider or narrower by less than a third of a module. With steadier edges the ink may do more, as long as that change plus twice the edges' error is under 7/12 of a module. The module needn't be a whole number of the scanner's units, and may be 7% wider in one symbol than in its neighbor.
- A scan is refused if a symbol is wider than the one beside it by an eighth or more, since a smudge may have moved the edge between them.
- If a print is within those limits on ink and edges, and then one symbol's six widths become anything else, it's refused or gives the same job code. That isn't proved of the stop, or of every 103rd symbol after the start, which Code 128's check ignores.
- The same holds if a smudge on that symbol also joins the space before it or the bar after it, as long as the symbol still has three bars, no other edge is out and the scanner's speed is steady.
- Any list of widths gives the same job code, or the same refusal, when it's reversed.
- `decode` returns a job code exactly when, from one end, the widths count as symbols that spell it, the right check symbol and a stop. The exceptions are an empty code, a scan with such uneven symbols, and one that has a start and a stop from both ends, which are always refused. A refusal gives the first reason that applies, and the first symbol that's unreadable.
- Six widths are recognized as a symbol exactly when they meet a rule that's stated apart from the code: each two neighbors among the first five round to the pattern's modules, and the three bars together are within 1.75 modules of its bars. So no widths count as two symbols. For the stop, the last space and bar also round to 3 modules.

These hold of `read_passes`:
- A job is given exactly when the settings and passes are valid, enough passes each show it, and none shows another. The count is of the passes that show it. No stretch that `decode` would read between margins is missed, in a pass as it's given or cleaned.
- A refusal gives the first reason that applies, with the first bad pass or the right count.
- Reversing any of the passes never changes the answer. Nor does their order, if they're all valid.
- A valid pass across a label from `encode`, margins included, shows its job in either direction, whatever lies beyond the margins and whatever the speck size. That's for exact widths, at any whole number of the scanner's units to a dot. The call still refuses if another job is shown too.

No input makes any of the three calls panic or loop forever.

## Where the proofs stop
- They take three things as the meaning of Code 128: the pattern table, what symbols spell (`sets.reading`) with the check symbol's formula, and which widths count as a pattern (`measure.counts_as`). For raw passes, they also take what a margin is (`is_between_margins`) and what cleaning does (`specks.cleaned`). A mistake in those could leave every proof true.
- A print or a scan that's worse than the limits above may be refused, or give another job. See "How a wrong job can be read".
- The proofs cover the Stet code, and not the generated C interface or the caller in hosts/c/.
- The two rules about damage to one symbol are proved of `decode`, and not of `read_passes`, which may find a shorter code within a damaged one.
- `decode` isn't given the margins, so your scanner has to see that they're blank. `read_passes` checks them itself.
- Running out of memory ends the process, unless the call is inside `shirtcode_TRY`. That's only tested.

## What's only tested
`stet test --scripts` runs the tests. They check these things, which no proof covers:
- Which plan is chosen where several are shortest.
- That losing a last "00" or space passes the check, on generated codes.
- That cleaning a pass mends a hairline or lint, and that a larger speck size mends less, by a few examples.
- A scanner whose speed changes within a symbol, and a smudge that adds bars, by one example each.
- That the pattern table, the character sets and the check symbol are Code 128's. They were written without a copy of the standard, and are tested against the table's own regularities, a second spelling of it and two well-known codes. The rule for inexact widths hasn't been compared with the standard's either. No real printer or scanner has been tried.
- That `encode` checks the fit before it takes any memory, so that a job that's far too long is just refused.
- That the time for `read_passes` grows in proportion to the number of widths. Passes of three million widths that are made to slow it down are read within a time limit.
- That `label print` says that an offset was cut exactly when it was.
- The calls from C, including several threads at once and a job of a million bytes, and the three commands of `label`. test/hosts.sh runs those.
- The examples above, which test/readme.sh builds and runs as they're written.

## Where things are
| File | What it has |
|-|-|
| shirtcode.stet | The list of the library's parts |
| encode.stet | `encode`, and its refusals |
| fitting.stet | Sizing and placing a code on its label |
| check_symbol.stet | The check symbol |
| decode.stet | `decode`, and its refusals |
| passes.stet | `read_passes`, and finding the codes in a pass |
| specks.stet | Cleaning a pass |
| sets.stet | What symbols spell in sets A, B and C |
| planner.stet | Where to switch and shift |
| bars.stet | The pattern table, and drawing |
| measure.stet | Recognizing a symbol from measured widths |
| specs/ | The terms in which the claims of the three calls are stated |
| proofs/fitting.stet | The rules about the narrowest bar, label stock and the offset |
| proofs/reading_back.stet | The rules about which scans are read, in either direction |
| proofs/tolerance.stet | The limits on a print, and why a symbol within them is recognized |
| proofs/smudge.stet | The rules about a smudge, which rest on proofs/neighbor.stet |
| proofs/sweeps.stet | The rules about the direction and order of passes, and a pass across a clean label |
| The rest of proofs/ | The lemmas behind the claims in the file of the same name |
| *.tests | The tests of the file of the same name, and in helpers.tests what they share |
| hosts/c/ | The small caller, and the tests in C |
| test/ | Scripts that run the tests in C and this page's examples, and in test/hosts/ the tests of each command of `label` |
