// Works out all that the page draws about a tune.
import ./music/cuts
import ./music/echo { Echo }
import ./music/form
import ./music/kit { Kit }
import ./music/meaning
import ./music/note { Note }
import ./music/run
import ./music/scale { Scale }
import ./music/score { Score }
import ./sheet { Shortest }

// The page's rules are claims on this type, and it draws from nothing else. `kit` has the
// figures that the page finds by itself, and `form` has the phrases of a tune that's marked.
pub type Analysis {
  pub readonly score: Score,
  pub readonly scale: Scale,
  pub readonly shortest: Shortest,
  pub readonly echoes: List<Echo>,
  pub readonly kit: Kit,
  pub readonly form: Kit?,
}
  // Every echo joins passages that match exactly under its change.
  claim every found in @echoes { echo.is_match(@score.notes, @scale, @shortest, found) }
  // That's so by its steps and rhythm too, in words that share nothing with the code.
  claim every found in @echoes { meaning.is_true_echo(@score.notes, found) }
  // None is wholly inside a longer match at both ends.
  claim every found in @echoes {
    every outer: Echo {
      if echo.is_match(@score.notes, @scale, @shortest, outer) and outer.covers(found) {
        outer.size == found.size
      }
    }
  }
  // One whose ends touch goes from a playing to the next.
  claim every found in @echoes {
    if run.ends_touch(found) { run.is_playing(@score, @scale, found.first, found.size) }
  }
  // None only slides along a run, by starting partway through a playing of its own size.
  claim every found in @echoes {
    every first in found.first - found.size + 1..found.first {
      if run.ends_touch(found) { not run.is_playing(@score, @scale, first, found.size) }
    }
  }
  // Neighboring playings have their echo unless a longer match hides it, and so do any two passages
  // that match without touching.
  claim every wanted: Echo {
    if is_owed_an_arch(@score, @scale, @shortest, wanted) { echo.is_covered(@echoes, wanted) }
  }
  // These two hold however runs are counted. No two echoes are one repeat, slid along.
  claim every found in @echoes {
    every other in @echoes {
      not (other.size == found.size and run.is_slide_of(found, other))
    }
  }
  // And a repeat only loses its echo to one that doesn't lose its own, and that's earlier or starts
  // on a mark.
  claim every wanted: Echo {
    if is_passed_over(@score.notes, @scale, @shortest, @echoes, wanted) {
      has_a_rival(@score, @scale, @shortest, @echoes, wanted)
    }
  }
  // Unfolding either kit restores every note.
  claim kit.unfolded(@kit) == @score.notes
  claim if @form is some(phrases) { kit.unfolded(phrases) == @score.notes }
  // A tune has a form just when it's marked.
  claim (@form is none) == @score.marks.is_empty()
  // Each of its notes is in just one phrase, and each phrase is the first of a return, a variant
  // and an original that fits.
  claim if @form is some(phrases) {
    form.spells(phrases, @score, @score.marks.size + 1) and form.is_named(phrases, @scale)
  }

spec fn is_unhidden_match(notes: [Note], scale: Scale, shortest: Int, wanted: Echo) -> Bool {
  echo.is_match(notes, scale, shortest, wanted) and every outer: Echo {
    if echo.is_match(notes, scale, shortest, outer) and outer.covers(wanted) {
      outer.size == wanted.size
    }
  }
}

spec fn is_owed_an_arch(score: Score, scale: Scale, shortest: Int, wanted: Echo) -> Bool {
  is_unhidden_match(score.notes, scale, shortest, wanted)
    and (not run.ends_touch(wanted) or run.is_playing(score, scale, wanted.first, wanted.size))
}

spec fn is_passed_over(
  notes: [Note],
  scale: Scale,
  shortest: Int,
  echoes: [Echo],
  wanted: Echo,
) -> Bool {
  is_unhidden_match(notes, scale, shortest, wanted) and not echo.is_covered(echoes, wanted)
}

// The rival has its echo, unless it's hidden or too short.
spec fn has_a_rival(
  score: Score,
  scale: Scale,
  shortest: Int,
  echoes: [Echo],
  wanted: Echo,
) -> Bool {
  any rival: Echo {
    echo.is_match(score.notes, scale, 3, rival)
      and run.may_yield(score, wanted, rival)
      and not is_passed_over(score.notes, scale, shortest, echoes, rival)
  }
}

pub fn Analysis.new(take score: Score, scale: Scale, shortest: Shortest) -> Analysis {
  claim result.score == score and result.scale == scale and result.shortest == shortest

  echoes = without_slides(score, scale, echo.find(score.notes, scale, shortest))
  prove every found in echoes { meaning.is_true_echo(score.notes, found) } by {
    meaning.is_what_the_search_means(score.notes, found)
  }

  prove every wanted: Echo {
    if is_passed_over(score.notes, scale, shortest, echoes, wanted) {
      has_a_rival(score, scale, shortest, echoes, wanted)
    }
  } by {
    run.yields_to_a_playing(score, scale, wanted)
  }

  folded = kit.fold(score.notes, scale, cuts.choose(score.notes, scale, shortest))
  phrases = if score.marks.is_empty() { none } else { some(form.fold(score, scale)) }
  Analysis { score, scale, shortest, echoes, kit: folded, form: phrases }
}

// A figure that's played three times running also matches if both ends slide along by a note, or by
// two. So an echo whose ends touch is only kept if it goes from one playing to the next.
fn without_slides(score: Score, scale: Scale, echoes: [Echo]) -> List<Echo> {
  claim every kept in result { echoes.has(kept) }
  claim every kept in result {
    if is_back_to_back(kept) { run.is_playing(score, scale, kept.first, kept.size) }
  }

  claim every found in echoes {
    if not is_back_to_back(found) or run.is_playing(score, scale, found.first, found.size) {
      result.has(found)
    }
  }

  playings = run.count(score, scale, echoes.filter(is_back_to_back).map(found => Int(found.size)))
  echoes.filter(found => not is_back_to_back(found) or playings[found.size].has(found.first))
}

fn is_back_to_back(found: Echo) -> Bool { found.first + found.size == found.second }
