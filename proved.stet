// The package's promises, beyond the claims in crossings.stet. Arithmetic in them is exact, and
// their terms are in core/terms.stet.

part promises/meeting  // How two segments meet.
part promises/strips   // Which strip owns a pair.
part promises/cells    // Which cells a segment reaches, and in what order.

// These only have the arguments for them.
part core/proofs/meeting, core/proofs/owners, core/proofs/cells

import ./crossings { Intersection, meeting }
import ./core/exact
import ./core/geometry { Point, Segment, contact, rightward }
import ./core/terms { across, is_end, is_in_cell, is_on, passes_through, turn }
