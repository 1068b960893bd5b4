// Whether the tune is folded, and which kit it folds into.
import ./choice
import ./music/usage
import ./pointing
import ./study
import ./switches

const fold_milliseconds = 1800.0

pub var is_folded = false

// This goes from 0 to 1 as the tune folds, and can turn back at any point.
pub var progress = 0.0

pub live shows_phrases = study.findings.form is not none and switches.grain == :phrases

pub live kit = if @shows_phrases and study.findings.form is some(form) {
  form
} else {
  study.findings.kit
}

pub live uses = usage.uses(@kit)

// No arch keeps the caption through a fold, even if its row is still under the pointer.
pub fn toggle() {
  @is_folded = not @is_folded
  choice.clear()
  pointing.leave(:over_arch)
}

task animate {
  restart on @is_folded

  goal = if @is_folded { 1.0 } else { 0.0 }
  if Window.matches_media("(prefers-reduced-motion: reduce)") { @progress = goal }
  var last_frame = await Window.next_frame()
  while @progress != goal {
    now = await Window.next_frame()
    step = (now - last_frame) / fold_milliseconds
    @progress = (if @is_folded { @progress + step } else { @progress - step }).clamp(0.0, 1.0)
    last_frame = now
  }
}

// An arch that's chosen from the table can only be seen on the open tune.
task unfold_for_arch {
  run while choice.arch is not none

  @is_folded = false
}
