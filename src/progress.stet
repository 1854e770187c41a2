// Where the workshop stands: what's complete, what's sent back, and what finishing would take.
part progress/outfits, progress/rework, progress/needs, progress/spared

import ./approval { Sizes }
import ./design { Design, Step }
import ./materials { Amount, TooLarge, Totals }
import ./pieces { Batch, Ticket }
import ./revision { Fate, agree }
import ./workshop { Workshop, is_approval }

// A figure for each part and size, which is 0 if it's left out. These are counted in one pass over
// the pieces, since a parade has thousands of parts and sizes.
pub type PieceCounts = Map<(Text, Text), Int>
