# Notes

## Open questions about the spec
- **What is "dot size"?** It's taken to be the width of one printer dot, in the same unit as the label's width. The library then chooses how many dots the narrowest bar gets.
- **Is there a narrowest bar that the shop's scanner can read?** The spec gives none, so a code is accepted down to one dot for its narrowest bar, which is only 0.04 mm at 600 dpi. The result's `module_dots` lets the caller hold out for more.
- **Can a job code go beyond ASCII?** It's taken that it can't. Code 128's FNC4 could carry Latin-1, but the spec names only set switches and shifts, and scanners disagree about FNC4.

## Rules that must always hold
1. A label scans back as exactly the job code that it was made for.
2. No shorter run of symbols spells the same job code, whatever switches and shifts it uses.
3. Every bar and space is a whole number of dots, in Code 128's exact proportions.
4. A code is never printed without its blank margins or past the label's edge, and one that can fit is never refused.
5. A scan gives the same answer in either direction.
6. A scan whose check symbol is wrong never gives a job code.
7. No job text, label or scan crashes the shop's program.
