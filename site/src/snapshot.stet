// One moment of one world, which is all that it needs to go on from there. Saving, keeping and
// taking back all use it.
import ./rules/island { Island }
import ./vent { Input, Vent }

// `input` is for the next tick. A world goes on with every press let go, so only a tap counts.
pub data Snapshot { island: Island, vent: Vent, input: Input }
