// What's pointed at, and so what the caption names and which arches are dimmed.
import ./choice
import ./folding
import ./music/echo { Echo }
import ./music/usage { Use }
import ./player
import ./sky
import ./study
import ./switches

// An arch and its row in the table are one target. It's known by where its ends begin, so the
// pointer stays on one that only grows or changes.
pub type Target = arch(first: Size, second: Size) | stack(letter: Size) | piece(first: Size)

// The ways of pointing, which can each be on a target of their own.
// - `over_arch` is any device that's over an arch or a row. The others are for stacks and pieces.
// - `hover` lasts while a mouse or a pen is over one, and `touch` while a finger is down on it.
// - `focus_or_tap` lasts until the focus moves. A tap counts as this since it has to outlast the
//   finger's touch, and it gives its target the focus anyway.
pub type Means = over_arch | hover | touch | focus_or_tap

// A pen hovers as a mouse does, but is lifted away as a finger is. So its click is a tap, which
// keeps a thing named. A mouse's click needn't, since a mouse stays where it's left.
pub table Device | means: Means | is_click_a_tap: Bool {
  mouse          | :hover       | false
  pen            | :hover       | true
  finger         | :touch       | true
}

data Reach { means: Means, target: Target }

// The newest is last.
var reaches: List<Reach> = []

pub fn reach(means: Means, target: Target) {
  leave(means)
  @reaches.push(Reach { means, target })
}

pub fn reach_arch(echo: Echo) { reach(:over_arch, target_of(echo)) }
pub fn leave(means: Means) { @reaches.retain(held => held.means != means) }

// What's taken off the page never hears the pointer or the focus leave it.
task forget_what_has_gone {
  run while not @reaches.all(held => is_on_page(held.target))

  @reaches = @reaches.filter(held => is_on_page(held.target))
}

fn is_on_page(target: Target) -> Bool {
  match target {
    :arch(_, _) => echo_at(target) is not none
    :stack(_) => folding.progress > 0.0 and not uses_at(target).is_empty()
    :piece(_) => not uses_at(target).is_empty()
  }
}

fn target_of(echo: Echo) -> Target { :arch(first: echo.first, second: echo.second) }

fn echo_at(target: Target?) -> Echo? {
  if target is not some(:arch(_, _)) { return none }
  switches.shown_echoes.first_where(echo => target_of(echo) == target)
}

// The uses in a stack, or just the one piece.
fn uses_at(target: Target?) -> List<Use> {
  match target {
    some(:stack(letter)) => folding.uses.filter(use => use.name.letter == letter)
    some(:piece(first)) => folding.uses.filter(use => use.first == first)
    some(:arch(_, _)) | none => []
  }
}

// Of the stacks and pieces that are pointed at, the one that was reached last counts.
live arch_target: Target? = @reaches.last_where(held => held.means == :over_arch)?.target
live kit_target: Target? = @reaches.last_where(held => held.means != :over_arch)?.target

live pointed_arch = echo_at(@arch_target)
pub live pointed_uses = uses_at(@kit_target)

live pointed_phrase: Use? = if folding.shows_phrases and @kit_target is some(:piece(_)) {
  @pointed_uses.first()
} else {
  none
}

// The arch whose ends are marked on the roll.
pub live featured_arch: Echo? = if @pointed_arch is none { choice.arch } else { @pointed_arch }

live newest_lit_arch =
  switches.shown_echoes.filter(echo => player.is_lit(echo)).min_by(echo => -echo.second)

pub type Subject = arch(Echo) | pointed_uses | kit | tune

// The caption names the first of these that there is. The chosen arch gives way to a stack or a
// piece, even if the pointer still rests where it was clicked.
pub live named: Subject = if @pointed_arch is some(echo) and echo != choice.arch {
  :arch(echo)
} else if not @pointed_uses.is_empty() {
  :pointed_uses
} else if choice.arch is some(echo) {
  :arch(echo)
} else if folding.is_folded and not study.tune.notes.is_empty() {
  :kit
} else if @newest_lit_arch is some(echo) {
  :arch(echo)
} else {
  :tune
}

// All the arches are dimmed a little, so that a lit or featured one stands out. A phrase that's
// pointed at picks out its own arches instead.
pub live is_sky_dimmed =
  @pointed_phrase is none and (player.is_playing_tune or @featured_arch is not none)

pub type Emphasis = plain | featured | outside_phrase

// An arch that has no note in the phrase is dimmed almost away. The focus may only have been left
// on that phrase, so the arch that's under the pointer is spared. So is one that's lit, which
// views/arches.css draws in full whatever its emphasis.
pub fn emphasis_of(echo: Echo) -> Emphasis {
  is_outside_phrase =
    @pointed_phrase is some(phrase) and not sky.has_note_in(echo, phrase.first, phrase.notes.size)
  if is_outside_phrase and @pointed_arch != echo { return :outside_phrase }
  if @featured_arch == echo { :featured } else { :plain }
}
