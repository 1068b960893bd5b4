// Turns a variant back into its original's key, direction and speed, to lay one over the other.
import ./change { Change, Ruler }
import ./kit { Kit }
import ./scale { Scale }

// A note that's been turned back, which may fall between two keys or two ticks.
pub data Spot { pitch: F64, delay: F64, length: F64 }

// A variant's shared notes lie on the original's, and its own go on from there. An original's notes
// stay as they are.
pub fn spots(kit: Kit, part: Size) -> List<Spot> {
  notes = kit.notes_in(part)
  opening = kit.parts[part].opening
  Change { ruler, is_mirrored, stretch, .. } = (opening?.change else Change {})
  home = height_of(ruler, kit.parts[opening?.original else part].own[0].pitch)
  first = height_of(ruler, notes[0].pitch)
  notes.map(note => {
    rise = height_of(ruler, note.pitch) - first
    Spot {
      pitch: pitch_at(ruler, if is_mirrored { home - rise } else { home + rise }),
      delay: F64((note.start - notes[0].start) * stretch.from) / F64(stretch.to),
      length: F64(note.length * stretch.from) / F64(stretch.to),
    }
  })
}

// A height is in semitones, or else in sixths of a scale step. The keys inside a step divide it
// evenly, so one is halfway and a harmonic minor's two are at its thirds. `Ruler.height` would put
// those two in one place, where they'd look like a repeated note.
fn height_of(ruler: Ruler, pitch: Int) -> Int {
  :scale_steps(scale) = ruler else return pitch
  step = scale.rung(pitch).floor_div(2)
  (bottom, semitones) = extent_of(scale, step)
  6 * step + 6 * (pitch - bottom) / semitones
}

// The reverse of `height_of`, for any height, even one that has no key.
fn pitch_at(ruler: Ruler, height: Int) -> F64 {
  :scale_steps(scale) = ruler else return F64(height)
  (bottom, semitones) = extent_of(scale, height.floor_div(6))
  F64(bottom) + F64(height.floor_mod(6) * semitones) / 6.0
}

// The key that a step of the scale starts from, and how many semitones it goes up.
fn extent_of(scale: Scale, step: Int) -> (Int, Int) {
  (some(bottom), some(top)) = (scale.pitch_on(2 * step), scale.pitch_on(2 * step + 2))
    else panic("even rungs are in the scale")
  (bottom, top - bottom)
}
