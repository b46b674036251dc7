// Tells a student of effects that every correlation leaves out, and that no range can state. The
// answer still stands, since these are only rules of thumb.

pub type Effect = friction | buoyancy

pub data Caution { effect: Effect, explanation: Text }
