// A tune as someone typed it, with the settings that they study it by.
import json { Json }
import ./music/scale { Scale }

pub const slowest = 40
pub const fastest = 240

// Any two notes match so many others that it isn't worth an arch.
pub const least_shortest = 3
pub const most_shortest = 16

// In quarter notes a minute.
pub type Tempo = Int where slowest <= it <= fastest

// The fewest notes that count as an echo.
pub type Shortest = Int where least_shortest <= it <= most_shortest

// With no `scale`, the page guesses one.
pub data Sheet {
  title: Text = "",
  text: Text = "",
  tempo: Tempo = 120,
  shortest: Shortest = 4,
  scale: Scale? = none,
}

pub Sheet is Json

pub fn Sheet.name(self) -> Str {
  if @title.is_blank() { "Untitled" } else { @title.trim() }
}
