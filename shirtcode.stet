// Writes job codes as Code 128 barcodes for a label printer, and reads scans of them back.

// A panic would end the shop's program.
must not panic

// The code. Callers use `encode`, `decode` and, in passes.stet, `read_passes`.
part encode, fitting, check_symbol, decode, passes

// The spec functions that the claims are stated in. Some look like copies of the code, but they're
// there to check it, so don't merge the two.
part specs/encode, specs/check_symbol, specs/decode, specs/passes

// The longer proofs. README.md says which rules are in each.
part proofs/fitting, proofs/reading_back, proofs/smudge, proofs/passes, proofs/sweeps

import ./bars
import ./measure
import ./planner
import ./sets { Symbol }
import ./specks
