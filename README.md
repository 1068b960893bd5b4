# Arches Over a Tune

Type a melody, and hear it beneath arches that join its repeated phrases, including those that return higher, slower or upside down. Mark its phrases, and see its form. The page synthesizes its own sound, and has no server.

It's written in Stet, whose pages are experimental, and has only been tried in Chromium.

    stet run --watch       # serves it at http://127.0.0.1:8080, and needs Node 22.15 or later
    stet prove             # proves the claims
    stet test              # runs the tests, and needs Chromium
    stet test --scripts    # also listens to the built page, and opens links in it, in Chromium 140 or later

## Using it

- **Type** names and lengths, as in `D5/4 G4/8 A B C5 | D/2.`, or pick an example. An octave and a length carry on until you write another, but every sharp and flat has to be written. The rest of the notation is under the field. Tab indents there, so press Escape and then Tab to leave it.
- **Mark** the end of each phrase with a semicolon, and the page names the phrases and gives the tune's form, such as a a′ b a′. Point at a name in the strip, or Tab to it, to dim the arches that have no note in that phrase. Click it to hear the phrase.
- **Play** (P). A spark leaves each phrase, and its arch lights as the echo arrives. Click among the notes to move there, or press comma and period to move a note at a time. Escape stops.
- **Click an arch,** or its row in the table, to hear both ends together, one to each side.
- **Fold** (F) stacks each phrase on its original. The strip of letters says how the parts go back together. Point at a part or a letter, or Tab to it, to see what it is. Click it to hear it. A marked tune has a stack for each letter, and a switch from its "Phrases" to the "Figures" that an unmarked tune folds into.
- Your tunes are kept in the browser, and **Copy link** shares one. Every tab shows the same tune. Ctrl+Z goes back as far as when the tune was opened, or was last changed in another tab.

## Its rules

1. Every arch joins passages that match exactly under its named transformation. A label's words and the first passage give every key of the second.
2. A match wholly contained in a longer one at both ends is hidden.
3. Unfolding either kit restores every note's pitch, length and start. A kit keeps no pitch that it doesn't show and count.
4. Every note of a marked tune is in exactly one phrase, whose label is exactly true of it. A phrase gets a new letter only if it's neither a return nor a variant.
5. Marks never change how the tune sounds, or its kit of figures. They only change its arches by settling where a run starts.
6. Opening links never loses a tune, however close together they're opened.

A semicolon ends a phrase, and the next note struck starts another. It takes no time and isn't a bar line, and octaves, lengths and ties carry over it. Marks with no note between them count once, and a mark counts only with a note struck on each side. From the left, each phrase is the first of these that fits, whatever the "shortest echo" is:

- **A return** matches the whole of an earlier part, original or variant, and takes its name. The earliest such part wins.
- **A variant** begins like an earlier original. Their openings match for at least four notes, and for at least a third of each one's notes. The longest such opening wins, and then the earliest original. It's a new part, with that letter and the next prime. The kit keeps and counts only its own notes.
- **An original** is a new part, with the next letter.

The limit of this is that phrases which only end alike, or whose upbeats differ, get different letters.

Where [the brief](SPEC.md) was silent, this is what was decided:

- A transformation moves a phrase, may mirror it, and multiplies its lengths and inner rests by one ratio.
- Steps are counted in semitones, or else along the scale, and the arch's name says which. The scale is major, natural minor or harmonic minor, and is guessed unless you choose it. A note outside it counts as halfway between its neighbors, except as below. The limit of this is that a tune has one scale throughout, and there's no melodic minor. The scale never changes how a tune sounds.
- The guess is the scale that holds the most notes, but a harmonic minor has to hold more than each of the other twelve. A tie goes to one whose keynote ends the tune, and then to the first in the menu.
- A harmonic minor's sixth and seventh are one step apart, and the two keys between them aren't halfway. The limit of this is that a passage with either one only matches in semitones, for arches, the form and both kits. So in A harmonic minor, `E D# E G#` matches `D C# D F`, 1 scale step lower, but neither `G# F# G# B` nor `G# G G# B`.
- Pitches are the piano's keys, so A♯ matches B♭. A tune has one voice, and up to 400 notes, and lasts for at most 2,000 whole notes.
- An arch's two ends never overlap, and each has at least the "shortest echo" of notes. The second rule holds even if the longer match has another transformation.
- When a figure of three notes or more is played several times running, its playings are counted from the run's first note, with or without bar lines. The figure may change in a different way each time, and may itself be a group of playings. Two neighboring playings get their arch unless a longer match hides it. A match that only slides along the run, with ends that touch but start partway through a playing, gets no arch.
- Unless a mark settles it, a run begins as early as it can. So an upbeat that fits the figure is its first note, even if that note also ends the run before. The Minuet in G shows the limit of this. Its halves end on the same note, so with both written out twice, and no marks, it has "Bars 32–47 to bars 48–63", and not 33–48 to 49–64. A bar line wouldn't settle that, since bar 32 is a single note, and both starts open a bar.
- A match that isn't drawn still hides the matches inside it, and a slide gets no arch even when its figure is too short to draw. So with a shortest echo of 6, `G/4 G/8 E/2 | D/4 D/8 F/2 | E/4 E/8 G/2 | F/4 F/8 A/2 | G/4 G/8 E/2` has no arch, though notes 3–8 return as notes 9–14.
- Where two runs overlap, the earlier keeps its count. A figure of another size that repeats inside a run has its own count, unless it's as long as a group of that run's playings. Then its count waits for a playing to start.
- Marks come before those rules. A figure that repeats at once from a phrase's first note is counted from there, even partway through a shorter figure's playing. A repeat of the same size whose first playing would cross that mark gives way, even if its run began on an earlier phrase. But if that repeat starts a phrase itself, as it does on the tune's first note, the earlier keeps its count. Otherwise arches may cross marks.
- Each tune opens on "Phrases". The switch changes the strip and the kit, and nothing else. It isn't saved or shared, and goes back to "Phrases" if another tab changes the notes.
- On its stack, a variant is turned back into its original's key, direction and speed, and its own notes are orange. One that comes back to between a harmonic minor's sixth and seventh is drawn halfway. One that starts there is turned back as a third or two thirds of its step. A stack's count includes its variants, and clicking it plays the original.
- A phrase doesn't dim an arch that's lit, or that's under the pointer.
- While a phrase, piece or stack is pointed at or tabbed to, the caption names it, even if an arch is chosen. Afterward it names that arch again. If the pointer is on some other arch, the caption names that one.
- If the pointer is on one and another is tabbed to, the one reached last is named, and once you leave that, the other is. A phrase's dimming of arches follows suit. One that's tapped, by a finger or a pen, stays named until you tap elsewhere or move the focus. One that's only clicked with a mouse gives up the caption when the pointer leaves.
- An arch, row, phrase or stack that goes and comes back only counts as pointed at if the pointer is on it.
- A phrase's name shrinks to fit its place in the strip. A form of more than two lines scrolls within the headline.
- A first bar that's shorter than the second is an upbeat. Rests count toward a bar's length, and the tune's end closes its last bar. The bar after an upbeat is bar 1. The upbeat has no number under the notes, and the arches, table, captions and kit call it bar 0. There's no time signature, so a first bar that's mistyped short is taken for an upbeat.
- A bar has the same number everywhere on the page.
- A label names every bar in which its passage sounds, including one that its last note is tied into.
- At most the longest 120 arches are drawn, and the page says when there are more.
- Notes that are left over between repeats become parts too, however few they are. Any single note is a transformation of any other, so lone notes share a part.
- When playing goes on partway through a note, after a pause or a new tempo, that note is struck at once, and lasts for what's left of it. That goes for each end of an arch. A note that has ended isn't struck again, and later notes keep their times. So every note that's lit has been struck, at its own pitch.
- However fast you move through a tune, it sounds at once from the note you've reached, in time with the lit notes. A hidden tab plays on in time. So does a busy one, unless it's held up for half a second or more just after several quick moves.
- The sound stays within full scale, whatever the tune and tempo. Short notes are damped faster than long ones, so that they don't pile up. A limiter rounds off whatever still passes nine tenths of full scale, though no tune is known to.
- An example whose title and notes are untouched opens with its own tempo, scale and shortest echo. The texts that the examples had before they were marked count as untouched too.
- Deleting a tune leaves every other tune as it was.
- Of links that are opened together, any one ends up open, and the others are in the menu. Each link's tune is also kept under a key of its own in the browser, until the page has been open for a minute. If another tab saves over it in that time, it's put back in the menu. Other changes have no such guard, so if two tabs save at the same moment, the later wins.

These limits are known, and left as they are:

- Just after a scale is chosen, its menu still has the focus. So F changes the scale to F major and doesn't fold, and P does nothing.
- "New tune" doesn't unfold the picture, so no arch rises until you press Unfold.
- A zoomed picture doesn't follow the focus, so a phrase that's tabbed to can be out of sight.
- The page fits a screen 360 pixels wide. At 320, two of the legend's counts are cut off.
- The caption says that no phrase has come back whenever there's no arch, even if a match was dropped as a slide.
- If what's saved can't be read, the page opens on the minuet without saying so. The next save copies the old text to the browser's key "shelf.unread", which nothing on the page can open.

## What's proved

These hold for every input, in calls that return. Nothing proves that a call ends, or doesn't panic. The proofs are about what the page works out from a tune's notes, marks, scale and shortest echo. That it uses the settings you chose, and shows and plays the answers faithfully, is only tested.

**What a match is.** This is defined apart from the search, from key signatures and neighboring notes, and it's what "match" means below.

- The second passage starts as many steps away as the transformation says. It takes the same steps as the first, or their opposites if it's upside down. Its lengths and rests are all in the transformation's ratio.
- "The same" and "an octave higher" are true on the keyboard, note for note, and so is any move by whole octaves. If the passage is upside down, that only goes for its first note.
- A match in scale steps has neither of the keys between a harmonic minor's sixth and seventh, at either end.
- A transformation leaves no choice of key. With either passage, it gives every key of the other.

**Arches**

- An arch's two ends match, and don't overlap.
- A name such as "upside down, starting 2 semitones higher, twice as slow" says all that its transformation does, and nothing else. The "Bar 1 to bar 2" in front is only tested.
- No arch lies, at both ends, inside any longer match, whether or not that one is drawn.
- Two passages that match, and have a note between them, have their arch, unless they're too short or a longer match hides them.
- Of the arches whose color is switched on, all are chosen for drawing, or else the longest 120.
- An arch counts as having a note in a phrase just when one of its ends does. Dimming the others is only tested.

**Runs,** including those that begin in the middle of another. An arch's ends touch if there's no note between them.

- An arch whose ends touch goes from one playing to the next, as they're counted above. Two neighboring playings have their arch, unless they're too short or a longer match hides them.
- No such arch starts partway through a playing of its own size, unless that's a run's last playing.
- No two such arches of one size have first ends that overlap, so a run never has an arch for each slide.
- A match is only dropped as a slide in favor of another repeat, which has its arch unless it's too short or hidden. Either the match starts partway through that repeat's figure, and is as long as one or more of its playings. Or that repeat has its size, and starts on a mark that the match crosses, while the match doesn't start a phrase.
- A figure that repeats at once from a phrase's first note is counted from there, unless that's partway through a playing of its size that starts an earlier phrase.

**Phrases**

- A marked tune's kit has one piece for each phrase, which plays just the notes between its marks. So every note is in exactly one.
- A phrase belongs to the earliest part that it matches whole. It only makes a new part if it matches none, and then that part is the phrase, unchanged.
- A new part is a variant just when it begins like an earlier original, for at least four notes and a third of each one's. The longest such opening wins, and then the earliest original. The variant keeps only the notes after that.
- No two parts have the same letter and number of primes. The rest of a phrase's label is only tested: that a variant has its original's letter, that letters and primes come in order, and the counts in "the first 10 notes of b, the same, then 6 of its own".

**The kits**

- Unfolding either gives back every note, with its pitch, its length and its start. So do the pieces that are handed to the picture.
- Each piece matches its part, and each variant's opening matches its original's, with no rounding.

**The guessed scale**

- No scale holds more of the tune's notes.
- A harmonic minor is only guessed if it holds more than each of the twelve major scales. If several harmonic minors tie, one whose keynote ends the tune wins, or else the first in the menu.

**Typed tunes.** Recognizing words and marks, and taking them all in turn, is only tested.

- Any text gives notes that are in order, and no two sound at once. There are never more than the page's limit. That the limit is 400 is only tested.
- A recognized word adds just its key for just its length, or a rest, or holds a tied note on. Its octave and length carry on. It's only refused if it's off the piano or the tune is full, and then it changes nothing.
- A recognized mark changes no note, time, bar line, octave, length or tie. Every mark that counts has a note on each side, and no two are in one place.

**Your list of tunes.** That the menu acts on the right tune, and that the browser saves the list, is only tested.

- Opening a tune keeps all your other tunes, though exact copies of the one that's opened become one. A tune isn't yours, and is never added to the menu, if its title and notes are both blank, or both an example's, with its marks or without.
- Taking in the links that are waiting adds each new one's tune, if it's yours and isn't there already, and changes no other tune. That tabs do this when they save over each other is only tested.
- Deleting a tune takes just that one from the list. Every other keeps its title, notes and settings.

## What's only tested

- Splitting the text into words, recognizing each, taking them all in turn, bar lines, and which note a mark falls before. Every note's name and every length is tried, and generated tunes are typed in many ways and read back. Generated texts give the same notes with their marks as without.
- The places in a label, and that the page puts the right label on each arch and piece. A student in the tests works out the second end from a label's words alone, and plays a marked tune from its phrases' labels. Places that are given in bars are checked on generated tunes with ties, rests and upbeats, and against the numbers under the notes.
- That a match which fits several transformations takes the plainest, and that no arch is listed twice. All the arches are compared with a slow model's, on generated tunes in every scale, around the raised seventh and with runs that overlap, with marks and without. So are the phrases' names, and the transformations in their labels.
- That marks don't change the kit of figures, that it's small, that no two of its parts match, that the piece which is called "the original" is unchanged, and that its pieces count their steps in the page's scale. The cuts are a greedy guess, so it isn't always the smallest.
- Ties between major scales in the guess, the scales' names, that the scale doesn't change the sound, the caption, an arch's color, the drawing and the stacks, the controls, the examples' old texts, links, typing into and saving tunes in the browser, opening those from before the harmonic minors, and which tones are sent to the synthesizer and when.
- Which phrase or stack has the caption. Random runs of pointing, tabbing, clicking, tapping and folding are compared with the rule above, and each kind of thing is taken away and brought back under the pointer.
- Links that are opened together. Page tests try each way in which three tabs can miss one another's saves, and test/links.mjs opens two and five at once in Chromium.
- The sound. test/sound.mjs records the built page, and listens for each note's pitch, time and side, and for silence after a pause. It also measures the examples' loudness. test/peaks.mjs measures the peaks of notes that are repeated in phase, and what the limiter lets through. They render into memory, so they say nothing of whether a device's speakers wake up.
- Moving quickly through a tune. test/restarts.mjs counts the tones that a held key makes, and listens to a busy tab and a hidden one. slow/live_sound.mjs holds period and comma in real time, and compares the sound with the clock and the lit notes. It needs a quiet machine, so it's run by hand, as its top says.

A saved or linked tune's tempo and shortest echo are checked at run time, as it's read. So is any index or range that the compiler couldn't prove safe.

## The code

In site/src, music/ has the rules, and analysis.stet gathers their results. study, player, folding, sharing and inbox hold the page's state, speaker makes the sound, and views/ draws. The other files are plain functions for layout, timing, words and saved tunes.

Four files say things a second time, so that they can judge the code, and must never be merged with it: music/meaning.stet and wording.stet for the proofs, and music/musician.tests and student.tests for the tests. That goes for the spec functions in music/run.stet and music/form.stet too.

It uses Stet's look, icons, data table, code field, zoomable picture, menu, toasts, tooltips and shortcuts. It leaves out tabs, since the tune turns into its kit within one picture, and Phrases and Figures change only a part of that, so they're the look's segmented buttons; dialog, since a deletion has Undo; and panes, since the page scrolls and doesn't fill the window.
