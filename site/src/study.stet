// The open tune's notes, and what's been found in them.
import ./analysis { Analysis }
import ./library
import ./music/scale
import ./music/score

const most_notes_at_each_key = 150

// A long tune takes a moment to search, so its picture waits for a pause in the typing.
var text = library.sheet.text

task follow_typing {
  restart on library.sheet.text

  if @tune.notes.size > most_notes_at_each_key { await sleep(300ms) }
  catch_up()
}

pub fn is_behind() -> Bool { @text != library.sheet.text }
pub fn catch_up() { @text = library.sheet.text }

// Each of these is a value of its own, so that a new title or tempo doesn't start a new search.
live shortest = library.sheet.shortest
pub live tune = score.read(@text)
pub live guessed_scale = scale.guess(@tune.notes)
live used_scale = library.sheet.scale else @guessed_scale
pub live findings = Analysis(@tune, @used_scale, @shortest)
