// The game's time moves in equal ticks, so that it plays the same at any frame rate.
pub const tick = 10ms
