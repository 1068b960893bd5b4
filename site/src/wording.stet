// What the words of a name tell a reader. This is what judges words.stet, so it reads a name from
// its text, and must never call the code that wrote it.
import ./music/change { Change, Ruler, Stretch }

// Whether the change does all that the name says, and nothing else.
pub spec fn tells(name: [u8], change: Change) -> Bool {
  keeps_pitch = not change.is_mirrored and change.shift == 0
  keeps_speed = change.stretch.from == change.stretch.to
  if name == "the same" { return keeps_pitch and keeps_speed }
  if not ends_in_speed(name) { return tells_pitch(name, change) and keeps_speed }
  (pitch, some(after_comma)) =
    name.cut_last(',') else return keeps_pitch and tells_speed(name, change.stretch)

  speed = after_comma.strip_prefix(" ") else return false
  tells_pitch(pitch, change) and tells_speed(speed, change.stretch)
}

pub spec fn ends_in_speed(text: [u8]) -> Bool {
  text.ends_with(" as slow") or text.ends_with(" as fast")
}

pub spec fn tells_pitch(text: [u8], change: Change) -> Bool {
  if text.strip_prefix("upside down in the scale") is some(rest) {
    return change.is_mirrored and change.ruler is :scale_steps(_) and tells_start(rest, change)
  }

  if text.strip_prefix("upside down") is some(rest) {
    return change.is_mirrored and change.ruler is :semitones and tells_start(rest, change)
  }

  not change.is_mirrored and tells_move(text, change)
}

spec fn tells_start(text: [u8], change: Change) -> Bool {
  if text.is_empty() { return change.shift == 0 }
  text.strip_prefix(", starting ") is some(move) and tells_move(move, change)
}

pub spec fn tells_move(text: [u8], change: Change) -> Bool {
  if text.strip_suffix(" higher") is some(up) {
    return steps_in(up, change.ruler) == Int(change.shift)
  }

  text.strip_suffix(" lower") is some(down) and steps_in(down, change.ruler) == -Int(change.shift)
}

// Such as "2 octaves". It's none if the unit belongs to the other ruler.
pub spec fn steps_in(text: [u8], ruler: Ruler) -> Int? {
  (digits, some(unit)) = text.cut(' ') else return none
  count = try parsed_int(digits.filter(c => c != ','))
  is_in_scale = ruler is :scale_steps(_)
  if unit == "octave" or unit == "octaves" {
    return count * (if is_in_scale { 7 } else { 12 })
  }

  if not is_in_scale and (unit == "semitone" or unit == "semitones") { return count }
  if is_in_scale and (unit == "scale step" or unit == "scale steps") { return count }
  none
}

pub spec fn tells_speed(text: [u8], stretch: Stretch) -> Bool {
  if text.strip_suffix(" as slow") is some(ratio) {
    return tells_ratio(ratio, stretch.to, stretch.from)
  }

  text.strip_suffix(" as fast") is some(ratio) and tells_ratio(ratio, stretch.from, stretch.to)
}

// Such as "twice", "3 times" or "3/2 times".
pub spec fn tells_ratio(text: [u8], larger: Int, smaller: Int) -> Bool {
  if text == "twice" { return larger == 2 * smaller }
  fraction = text.strip_suffix(" times") else return false
  (top, bottom) = fraction.cut('/')
  over = parsed_int(top) else return false
  under = parsed_int(bottom else "1") else return false
  under >= 1 and larger * under == smaller * over
}
