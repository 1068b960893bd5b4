// A melody is a list of notes in the order that they're played. A rest is a gap between two.

// This divides evenly for triplets, and for a thirty-second note with two dots.
pub const whole_note = 384
pub const quarter_note = whole_note / 4
pub const last_tick = 2000 * whole_note

// A key of the piano, by its MIDI number. Middle C is 60.
pub type Pitch = Int where 21 <= it <= 108
pub type Tick = Int where 0 <= it <= last_tick
pub type Length = Int where 1 <= it <= last_tick

pub data Note { pitch: Pitch, start: Tick, length: Length }

pub fn Note.end(self) -> Int { @start + @length }
