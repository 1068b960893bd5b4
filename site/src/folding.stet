// Whether the tune is folded, and which bit of the kit is being pointed at.
import ./kit_layout { Use }
import ./study

const fold_milliseconds = 1800.0

pub type Target = stack(letter: Size) | piece(Size)

pub var is_folded = false

// This goes from 0 to 1 as the tune folds, and can turn back at any point.
pub var progress = 0.0

// Each of these can be on a target of its own, and the one that got there last counts.
pub type Means = pointer | finger | focus
data Reach { means: Means, target: Target }

var reaches: List<Reach> = []
live target: Target? = @reaches.last()?.target

pub live shows_phrases = study.findings.form is not none and study.grain == :phrases

pub live kit = if @shows_phrases and study.findings.form is some(form) {
  form
} else {
  study.findings.kit
}

pub live uses = kit_layout.uses(@kit)

pub live pointed: List<Use> = if @target is some(target) { uses_in(target) } else { [] }

// The uses in a stack, or just the one piece.
fn uses_in(sought: Target) -> List<Use> {
  match sought {
    :stack(letter) => @uses.filter(use => use.name.letter == letter)
    :piece(first) => @uses.filter(use => use.first == first)
  }
}

pub live pointed_phrase: Use? = if @shows_phrases and @target is some(:piece(_)) {
  @pointed.first()
} else {
  none
}

pub fn reach(means: Means, reached: Target) {
  leave(means)
  @reaches.push(Reach { means, target: reached })
}

pub fn leave(means: Means) { @reaches.retain(held => held.means != means) }

// What's taken out of the picture never hears the pointer or the focus leave it.
task forget_what_has_gone {
  run while not @reaches.all(held => is_drawn(held.target))

  @reaches = @reaches.filter(held => is_drawn(held.target))
}

fn is_drawn(sought: Target) -> Bool {
  not uses_in(sought).is_empty() and (sought is :piece(_) or @progress > 0.0)
}

pub fn toggle() {
  @is_folded = not @is_folded
  study.choose(none)
  study.point_at(none)
}

task animate {
  restart on @is_folded

  goal = if @is_folded { 1.0 } else { 0.0 }
  if Window.matches_media("(prefers-reduced-motion: reduce)") { @progress = goal }
  var last_frame = await Window.next_frame()
  while @progress != goal {
    now = await Window.next_frame()
    step = (now - last_frame) / fold_milliseconds
    @progress = (if @is_folded { @progress + step } else { @progress - step }).clamp(0.0, 1.0)
    last_frame = now
  }
}

// An arch that's chosen from the table can only be seen on the open tune.
task unfold_for_arch {
  run while study.chosen is not none

  @is_folded = false
}
