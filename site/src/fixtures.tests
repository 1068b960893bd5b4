// What the page tests share.
import test_tabs { BrowserTab, css, open_tab, role }
import ./performance { Tone }
import ./speaker { Speaker }

// A figure, the same figure higher, and then the figure upside down and twice as slow. It lasts for
// 960 ticks, so in a picture with 1200 units of room an eighth note is 60 wide.
pub const study_tune = "C4/8 E D G | D F# E A | R/2 | C5/4 Ab4 Bb F"

pub const higher = "Bar 1 to bar 2: 2 semitones higher"
pub const upside_down = "Bar 1 to bar 4: upside down, starting 1 octave higher, twice as slow"
pub const last_echo = "Bar 2 to bar 4: upside down, starting 10 semitones higher, twice as slow"

// The figure three times, and then an ending of two notes.
pub const tune_with_ending = study_tune + " | E/2 C/4"

// An original, two variants of it, and a return of the first variant.
pub const varied_tune = "C4/4 E D G F C ; C E D G A/2 ; C5/8 A4 B F ; D4/2 F E A B/1"

// Its one arch joins the first two of its three phrases.
pub const one_echo = "C4/4 E D G ; C E D G ; A B A F"
pub const one_echo_headline = "12 notes, 1 echo. Form: a a b"
pub const a_arch = "Notes 1–4 to notes 5–8: the same"

// Opens the page on a tune, at 120 quarter notes a minute and with echoes of four notes or more.
pub fn open_tune(text: Str) -> BrowserTab {
  tab = open_tab("/")
  tab.set_frame_rate(30)
  tab.type("Notes", text)
  tab.type("Shortest echo", "4")
  tab.type("Tempo", "120")
  tab
}

// Chooses an item from the menu of tunes.
pub fn pick(tab: BrowserTab, item: Str) {
  tab.click("Tunes")
  tab.click(role(:menuitem, item))
}

// Folds the tune at once. The tab has no animation after this.
pub fn fold(tab: BrowserTab) {
  tab.set_reduced_motion(true)
  tab.click("Fold")
}

pub fn open_folded() -> BrowserTab {
  tab = open_tune(tune_with_ending)
  fold(tab)
  tab
}

// Presses "Copy link", and gives the link as an address that a tab can open.
pub fn copied_link(tab: BrowserTab) -> Text {
  tab.click("Copy link")
  (_, some(fragment)) = (tab.copied() else "").cut('#') else panic("no link was copied")
  "/#{fragment}"
}

// The caption has a line in bold, and then a detail, such as a hint or a passage's notes.
pub fn caption(tab: BrowserTab) -> Text { only_text(tab, ".caption strong") }
pub fn caption_detail(tab: BrowserTab) -> Text { only_text(tab, ".caption p > :not(strong)") }

fn only_text(tab: BrowserTab, selector: Str) -> Text {
  [text] = tab.texts(css(selector)) else panic("there isn't just one {selector}")
  text
}

// The arches' labels, from the back of the picture to the front.
pub fn arches(tab: BrowserTab) -> List<Text> { attributes(tab, ".arch", "aria-label") }

// The arches that are dimmed, whether all together or one by one.
pub fn dimmed(tab: BrowserTab) -> List<Text> {
  attributes(tab, ".dimmed > .arch, .arch.dimmed", "aria-label")
}

// One attribute of each element that matches. They have to be siblings.
pub fn attributes(tab: BrowserTab, selector: Str, name: Str) -> List<Text> {
  List.filled_by(tab.count(css(selector)), index => {
    tab.attribute(css(":nth-child({index + 1} of {selector})"), name) else panic("no {name}")
  })
}

pub fn numbers(tab: BrowserTab, selector: Str, name: Str) -> List<F64> {
  attributes(tab, selector, name).map(text => (text.to_float() else panic("not a number")).round())
}

pub data SilentSpeaker {}

pub SilentSpeaker is Speaker {
  fn play(self, _tones: [Tone]) {}
  fn hush(self) {}
}

pub fn last_tones() -> List<Tone> {
  call = Speaker.play.calls.last() else panic("nothing was played")
  call.args.tones
}

// The pitch of each tone that was last sent to the speaker, and its delay in seconds.
pub fn last_played() -> List<(Int, F64)> {
  last_tones().map(tone => (Int(tone.pitch), tone.delay_seconds))
}

// Clicks a point of the picture, in its own units.
pub fn click_at(tab: BrowserTab, x: F64, y: F64) {
  tab.point_at(css(".picture"), x, y)
  tab.pointer_down()
  tab.pointer_up()
}
