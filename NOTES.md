# Notes

## Open questions about the spec
- **What is "dot size"?** It's taken to be the width of one printer dot, in the same unit as the label's width. The library then chooses how many dots the narrowest bar gets.
- **Is there a narrowest bar that the shop's scanner can read?** The spec gives none, so a code is accepted down to one dot for its narrowest bar, which is only 0.04 mm at 600 dpi. The result's `module_dots` lets the caller hold out for more.
- **How quickly can the scanner's speed change?** A scan is refused if one symbol is an eighth wider than the next, since a blot between them could otherwise give another job. A hand wand that speeds up or slows down that much within one symbol's width has to scan again. A looser limit would read those, and let some blots through.
- **Is Code 128's own check enough?** It's taken to be, but some damage still gives another job. About 1 in 100 scans with two misread symbols passes it. So does a misreading of the 103rd symbol, which takes a job of about 70 characters or more. And if its start symbol is rubbed off but for a blot that touches the next bar, the label for polo-0090 reads as 79767913990090. The shop's program could guard against these by a fixed form for job codes, with a check digit of their own.
- **Can a job code go beyond ASCII?** It's taken that it can't. Code 128's FNC4 could carry Latin-1, but the spec names only set switches and shifts, and scanners disagree about FNC4.

## Rules that must always hold
1. A label scans back as exactly the job code that it was made for.
2. No shorter run of symbols spells the same job code, whatever switches and shifts it uses.
3. Every bar and space is a whole number of dots, in Code 128's exact proportions.
4. A code is never printed without its blank margins or past the label's edge, and one that can fit is never refused.
5. A scan gives the same answer in either direction.
6. A scan whose check symbol is wrong never gives a job code.
7. No job text, label or scan crashes or hangs the shop's program, as long as there's memory for a code that fits the label, or for a copy of the scan.
8. Any writer's valid code for a job is read, if its ink spread, its edges and the scanner's speed are within the limits in README.md.
9. On a print that's otherwise clean, a smudge that leaves one symbol its three bars never gives another job's code, even if it joins a neighbor, unless the check symbol gives that one no weight.

## Other rules
- The bars are as wide as the label allows, with no upper limit. For a smaller code, pass a narrower label.
- A part of a dot at the label's edge is left unused, and an odd spare dot goes to the right margin.
- Where plans tie, the planner stays in the set that it's in, and otherwise prefers B, then C, then A.
- A scan is refused if it spells nothing, or has any of FNC1 to FNC4, as GS1 shipping labels do.
- A scan is refused if it seems to have a start and a stop from both ends, since it could spell a different job from each.
- Code 128's check symbol gives no weight to every 103rd symbol, so in a code that long it can't catch a misreading of that one.
