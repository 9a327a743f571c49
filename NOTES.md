# Notes

## Open questions about the spec
None.

## Rules that must always hold
1. A label scans back as exactly the job code that it was made for. A pass across a clean one, margins included, shows that job, whatever lies beyond the margins and whatever the speck size.
2. No shorter run of symbols spells the same job code, whatever switches and shifts it uses.
3. Every bar and space is a whole number of dots, in Code 128's exact proportions, and none is narrower than the shop's limit.
4. A code is never printed without its blank margins, and the margins and the widths add up to exactly the label's whole dots.
5. A code that fits with its margins under the shop's limit is never refused. One that's refused as too wide is accepted on a label of the dots that the refusal gives, and is refused on one dot fewer. The exception is a job that needs a width too large to pass, which is refused on every label with that dot size and limit.
6. An offset only moves a code from the middle of its label, and never changes its widths, whether it's refused, or why. The code moves by exactly that many dots, right if it's positive and left if it's negative, unless the margin ahead gets down to 10 modules first. It reports the move that it really made, and `label print` says that the offset was cut exactly when the two differ.
7. Reversing a scan or any pass, or putting good passes in another order, never changes the answer.
8. Any writer's valid code for a job is read, if its ink spread, its edges and the scanner's speed are within the limits in README.md.
9. A scan whose check symbol is wrong never gives a job code.
10. On a print that's otherwise clean, a smudge that leaves one symbol its three bars never has `decode` give another job's code, even if it joins a neighbor, unless the check symbol gives that one no weight.
11. Passes give a job only when enough of them each show it between blank margins, and none shows another.
12. No job text, label, scan or pass crashes or hangs the shop's program, as long as there's memory for a code that fits the label, for a copy of the scan, or for a few copies of the longest pass.
13. The time to read passes grows in proportion to the number of widths, whatever they are.

## Other rules
- The bars have no upper limit on their width. For a smaller code, pass a narrower label.
- Where plans tie, the planner stays in the set that it's in, and otherwise prefers B, then C, then A.
- A scan is refused if it has any of FNC1 to FNC4, as GS1 shipping labels do.
- `label` takes any white space between widths, and a number may have a plus or leading zeros. Only a newline ends a pass.
- `label read` takes a line of nothing but white space as blank. Blank lines aren't counted, in "2 of 3 passes" or in a bad pass's number, which starts at 1.
- `label` reports only the first word that isn't a whole number of 64 bits, and that comes before every refusal.
- A zero byte in the input is reported in place of a bad number in the same word by `label scan`, and in the same line by `label read`.
