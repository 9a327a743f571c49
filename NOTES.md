# Notes

## Open questions about the spec
None.

## Rules that must always hold
1. A label scans back as exactly the job code that it was made for.
2. No shorter run of symbols spells the same job code, whatever switches and shifts it uses.
3. Every bar and space is a whole number of dots, in Code 128's exact proportions.
4. A code is never printed without its blank margins or past the label's edge, and one that fits with its margins under the shop's limit on the narrowest bar is never refused.
5. A scan gives the same answer in either direction.
6. A scan whose check symbol is wrong never gives a job code.
7. No job text, label, scan or pass crashes or hangs the shop's program, as long as there's memory for a code that fits the label, for a copy of the scan, or for a few copies of the longest pass.
8. Any writer's valid code for a job is read, if its ink spread, its edges and the scanner's speed are within the limits in README.md.
9. On a print that's otherwise clean, a smudge that leaves one symbol its three bars never has `decode` give another job's code, even if it joins a neighbor, unless the check symbol gives that one no weight.
10. No code is printed with a bar or a space narrower than the shop's limit.
11. A job that's refused as too wide is accepted on a label of the dots that the refusal gives, and is refused on one dot fewer. The exception is a job that needs a width too large to pass, which is refused on every label with that dot size and limit.
12. Passes give a job only when enough of them each show it between blank margins, and none shows another.
13. Reversing any pass, or putting good passes in another order, never changes the answer.
14. A pass across a clean label that's printed here, margins included, shows its job, whatever lies beyond the margins and whatever the speck size.
15. The time to read passes grows in proportion to the number of widths, whatever they are.
16. An offset moves the code by exactly that many dots, right if it's positive and left if it's negative, unless rule 4's margins stop it sooner. With zero, the code is in the middle.
17. An offset never changes the widths of the bars and spaces, whether a job is refused, or why.
18. The margins and the widths add up to the label's whole dots.
19. The move that an accepted code reports is exactly its left margin less the left margin with no offset.
20. That move differs from the offset only when the margin ahead is down to 10 modules, and `label print` says that the offset was cut exactly when the two differ.

## Other rules
- Dot size is the width of one printer dot, in the label's unit.
- Job codes are ASCII only.
- The bars are as wide as the label allows, with no upper limit. For a smaller code, pass a narrower label.
- A part of a dot at the label's edge is left unused, and an odd spare dot goes to the right margin before the offset is applied.
- Where plans tie, the planner stays in the set that it's in, and otherwise prefers B, then C, then A.
- A scan is refused if it spells nothing, or has any of FNC1 to FNC4, as GS1 shipping labels do.
- A scan is refused if it seems to have a start and a stop from both ends, since it could spell a different job from each.
- A scan is refused if neighboring symbols differ in width by an eighth. A rescan costs less than a spoiled shirt.
- Code 128's own check is enough for one scan, so a job code has no check digit or fixed form. Damage, such as a fold, can still give another job. README.md gives some of the ways, and leaves it to the shop to refuse a job of the wrong length or one that it doesn't know.
- Code 128's check symbol gives no weight to every 103rd symbol, so in a code that long it can't catch a misreading of that one.
- `label read` takes a line of nothing but white space as blank. Blank lines aren't counted, in "2 of 3 passes" or in a bad pass's number, which starts at 1.
- `label read` reads all of its input before it judges any, so a word that isn't a whole number of 64 bits comes before every refusal.
