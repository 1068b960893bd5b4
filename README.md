# Arches Over a Tune

This page shows how a melody is built. It's for piano students, and for anyone else who can name a tune's notes. You type the melody, and the page plays it beneath arches that join its repeated passages, including those that return higher, slower or upside down. It can then fold the tune into the few parts that it's made from.

The page synthesizes its own sound and has no server, so your tunes stay in your browser. It's written in Stet, whose pages are experimental, and it has only been tried in Chromium.

## Study your first tune

You need Stet, and Node 22.15 or later. Run this in the project's folder, and open http://127.0.0.1:8080.

    stet run --watch

1. The page opens on a minuet. Press **New tune**, and type or paste "Twinkle, Twinkle" under "The notes":

   ```
   C4/4 C G G | A A G/2 ; | F/4 F E E | D D C/2 ; |
   G/4 G F F | E E D/2 ; | G/4 G F F | E E D/2 ; |
   C/4 C G G | A A G/2 ; | F/4 F E E | D D C/2 |
   ```

   `C4/4` is middle C as a quarter note, and `/2` makes a half note. A `|` is a bar line, and a `;` ends a phrase. The rest of the notation is under the field.
2. The caption under the picture now reads "42 notes, 20 echoes. Form: a b b b a b". Each echo is a passage that comes back, and has an arch. The form gives each phrase a letter.
3. Press **Play**. A spark leaves each passage, and its arch lights as the echo arrives.
4. Click the top of the tallest arch. You hear both of its ends together, one to each side, and the caption reads "Bars 1–4 to bars 9–12: the same".
5. Point at the third letter in the strip under the notes. The caption reads "Bars 5–6: part b, 1 scale step higher". Click the letter to hear that phrase.
6. Press **Fold**. The phrases stack up by letter, and the caption reads "42 notes folded down to 14, in 2 parts".
7. Press **Figures** to have the page cut the tune for itself. The caption reads "42 notes folded down to 10, in 4 parts". Press **Unfold** to lay the tune out again.

The menu at the top has five examples and your own tunes, and **Copy link** shares the one that's open.

## What's proved, and what's only tested

Stet proves the main rules of the music, for every tune. Each arch joins two passages that match exactly, and no arch that the rules call for is missing. Each phrase is rightly found to be new, varied or repeated, and unfolding gives back every note. It also proves that opening or deleting a tune keeps your other tunes in the list.

The rest is only tested. That includes recognizing what you type, using the settings that you chose, the picture, the caption, the sound, links, and saving in the browser. The proofs cover calls that return, so nothing proves that a call ends, or doesn't panic.

Below, each subject says which of its rules are proved. All of the others are only tested.

    stet prove             # proves the claims
    stet test              # runs the tests, and needs Chromium
    stet test --scripts    # also tries the built page's sound, links and pen, in Chromium 140 or later

## The rules

These fill in what [the brief](SPEC.md) leaves open. They use a few words in special ways.

- A **key** is one of the piano's keys, and a **passage** is any stretch of consecutive notes.
- A **transformation** moves a passage up or down, may turn it upside down, and multiplies its lengths and inner rests by one ratio. Two passages **match** if a transformation turns one into the other. They're then the **ends** of that match, and they **touch** if there's no note between them.
- A **mark** is a semicolon, and a **phrase** is the notes between two marks, or between a mark and the tune's start or end. It's a **return** of an earlier phrase, a **variant** that begins like one, or else an **original**. The **form** lists the phrases' names.
- A **run** is a **figure** of three notes or more that's played several times running, and each of those times is a **playing**. A **slide** is a match whose ends touch but start partway through a playing.
- A **kit** is the folded tune. Its **parts** are the passages that it keeps, and a **piece** is one use of a part in the tune. The **strip** shows the pieces in order, and a **stack** holds all those that have one letter.

### Rules that must always hold

1. Every arch joins passages that match exactly under its named transformation. A label's words and the first passage give every key of the second. This is proved, apart from the places in a label, such as "Bar 1 to bar 2".
2. A match wholly contained in a longer one at both ends is hidden, even if the longer one has another transformation or isn't drawn. This is proved.
3. Unfolding a kit restores every note's pitch, length and start. This is proved, for the pieces that are handed to the picture too. A kit keeps no pitch that it doesn't show and count, which is only tested.
4. Every note of a marked tune is in exactly one phrase, whose label is exactly true of it. A phrase gets a new letter only if it's neither a return nor a variant. "Phrases", below, says how much of this is proved.
5. Marks never change how the tune sounds, or its kit of figures. They only change its arches by settling where a run starts. This is only tested, apart from what "Typing" and "Runs" call proved.
6. Opening links never loses a tune, however close together they're opened. "Your tunes" says how much of this is proved.

### Typing

- A tune has one voice and up to 400 notes, and lasts for at most 2,000 whole notes. Pitches are keys, so A♯ matches B♭, and every sharp and flat has to be written.
- A mark ends a phrase, and the next note struck starts another. Marks with no note between them count once.
- Tab indents in the field, so press Escape and then Tab to leave it. Ctrl+Z goes back as far as when the tune was opened, or was last changed in another tab.

These are proved, once a word or a mark has been recognized:

- Any text gives notes that are in order, with no two sounding at once, and never more than the page's limit. That the limit is 400 is only tested.
- A word adds just its key for just its length, or a rest, or holds a tied note on. Its octave and length carry on until another is written. It's only refused if it's off the piano or the tune is full, and then it changes nothing.
- A mark changes no note, time, bar line, octave, length or tie. Every mark that counts has a note on each side, and no two are in one place.

### Bars

- A first bar that's shorter than the second is an upbeat. Rests count toward a bar's length, and the tune's end closes its last bar. There's no time signature, so a first bar that's mistyped short is taken for an upbeat.
- A bar has the same number everywhere on the page, and the bar after an upbeat is bar 1. The upbeat has no number under the notes, and labels call it bar 0.
- A label names every bar in which its passage sounds, including one that its last note is tied into.

### Matches and scales

- Steps are counted in semitones, or else along the scale, and an arch's name says which. A match that fits several transformations takes the plainest.
- The scale is major, natural minor or harmonic minor, and is guessed unless you choose it. It never changes how a tune sounds. A tune has one scale throughout, and there's no melodic minor.
- When major or natural minor scales tie in the guess, one whose keynote ends the tune wins, and then the first in the menu.

These are proved, against a definition of a match that's written apart from the search:

- The second passage starts as many steps away as the transformation says, and takes the same steps as the first, or their opposites if it's upside down. Its lengths and rests are all in the transformation's ratio. So either passage gives every key of the other.
- "The same", and any move by whole octaves, is true on the keyboard, note for note. If the passage is upside down, that only goes for its first note.
- A note outside the scale counts as halfway between its neighbors. But a harmonic minor's sixth and seventh are one step apart, and a passage with either of the two keys between them only matches in semitones, for arches, the form and both kits. So in A harmonic minor, `E D# E G#` matches `D C# D F`, 1 scale step lower, but neither `G# F# G# B` nor `G# G G# B`.
- No scale holds more of the tune's notes than the guessed one. A harmonic minor is only guessed if it holds more than each of the twelve major scales. If several harmonic minors tie, one whose keynote ends the tune wins, or else the first in the menu.

### Arches

These are proved:

- An arch's two ends never overlap, and each has at least as many notes as the "Shortest echo" setting says.
- Two passages that match, and have a note between them, have their arch, unless they're too short or a longer match hides them.
- A name such as "upside down, starting 2 semitones higher, twice as slow" says all that its transformation does, and nothing else.
- Of the arches whose color is switched on, all are chosen for drawing, or else the longest 120.

That no arch is listed twice, and that the page says when there are more than it draws, is only tested.

### Runs

Playings are counted in this way:

- They're counted from the run's first note, with or without bar lines. The figure may change in a different way each time, and may itself be a group of playings.
- Unless a mark settles it, a run begins as early as it can. So an upbeat that fits the figure is its first note, even if that note also ends the run before. For example, the Minuet in G's halves end on the same note. With both written out twice, and no marks, it has "Bars 32–47 to bars 48–63", and not 33–48 to 49–64. A bar line wouldn't settle that, since both starts open a bar.
- Where two runs overlap, the earlier keeps its count. A figure of another size that repeats inside a run has its own count, unless it's as long as a group of that run's playings. Then its count waits for a playing to start.
- Marks come before those rules. A figure that repeats at once from a phrase's first note is counted from there, even partway through a shorter figure's playing. A repeat of the same size whose first playing would cross that mark gives way, even if its run began on an earlier phrase. But if that repeat starts a phrase itself, as it does on the tune's first note, the earlier keeps its count. Otherwise arches may cross marks.

These are proved, even of runs that begin in the middle of another:

- An arch whose ends touch goes from one playing to the next, as they're counted above. Two neighboring playings have their arch, unless they're too short or a longer match hides them.
- No such arch starts partway through a playing of its own size, unless that's a run's last playing. No two such arches of one size have first ends that overlap.
- A match is only dropped as a slide in favor of another repeat, which has its arch unless it's too short or hidden. Either the match starts partway through that repeat's figure, and is as long as one or more of its playings. Or that repeat has its size, and starts on a mark that the match crosses, while the match doesn't start a phrase.

A slide gets no arch even when its figure is too short to draw. So with a shortest echo of 6, `G/4 G/8 E/2 | D/4 D/8 F/2 | E/4 E/8 G/2 | F/4 F/8 A/2 | G/4 G/8 E/2` has no arch, though notes 3–8 return as notes 9–14.

### Phrases

From the left, each phrase is the first of these that fits, whatever the shortest echo is:

- **A return** matches the whole of an earlier part, original or variant, and takes its name. The earliest such part wins.
- **A variant** begins like an earlier original. Their openings match for at least four notes, and for at least a third of each one's notes. The longest such opening wins, and then the earliest original. It's a new part, with that letter and the next prime, as in a′. The kit keeps and counts only its own notes, which are those after the opening.
- **An original** is a new part, with the next letter.

So phrases that only end alike, or whose upbeats differ, get different letters.

It's proved that each phrase is one piece, which plays just the notes between its marks, and that the right one of those three is chosen, with the right part and opening. It's also proved that a new part is its phrase unchanged, and that no two parts have the same name. The rest of a label is only tested: that a variant has its original's letter, that letters and primes come in order, and the counts in "the first 10 notes of b, the same, then 6 of its own".

### The kits

- F folds or unfolds the tune. Every tune has a kit of figures, which the page cuts for itself. The cuts are a greedy guess, so that kit isn't always the smallest, but no two of its parts match.
- Notes that are left over between repeats become parts too, however few they are. Any single note is a transformation of any other, so lone notes share a part.
- A marked tune also has a kit of phrases, and opens on "Phrases". The switch to "Figures" changes the strip and the kit, and nothing else. It isn't saved or shared, and goes back to "Phrases" if another tab changes the notes.
- On its stack, a variant is turned back into its original's key, direction and speed, and its own notes are orange. One that comes back to between a harmonic minor's sixth and seventh is drawn halfway. One that starts there is turned back as a third or two thirds of its step. A stack's count includes its variants.
- A phrase's name shrinks to fit its place in the strip. A form of more than two lines scrolls within the headline.

It's proved that each piece matches its part, and each variant's opening matches its original's, with no rounding.

### Pointing, the caption and dimming

- Clicking an arch, or its row in the table, chooses it and plays both ends together. It's chosen again if its color is switched off and on, but a fold lets go of it. Clicking a piece plays it, and clicking a stack plays its original.
- The caption names an arch that's under the pointer, unless it's the chosen one. Otherwise it names a piece or a stack that's pointed at or tabbed to, and failing that, the chosen arch.
- If the pointer is on one piece or stack and another is tabbed to, the one reached last is named, and once you leave that, the other is. One that's tapped, by a finger or a pen, stays named until you tap elsewhere or move the focus. One that's only clicked with a mouse gives up the caption when the pointer leaves.
- The phrase that was reached last dims the arches that have no note in it, except one that's lit or under the pointer. Which arches have a note in a phrase is proved.
- An arch, row, piece or stack that goes and comes back only counts as pointed at if the pointer is on it.

### Sound

- P plays or pauses, and Escape stops. Click among the notes to move there, or press comma and period to move a note at a time.
- When the tune goes on partway through a note, after a pause or a new tempo, that note is struck at once, and lasts for what's left of it. That goes for each end of an arch. A note that has ended isn't struck again, and later notes keep their times. So every note that's lit has been struck, at its own pitch.
- However fast you move through a tune, it sounds at once from the note you've reached, in time with the lit notes. A hidden tab plays on in time. So does a busy one, unless it's held up for half a second or more just after several quick moves.
- The sound stays within full scale, whatever the tune and tempo. Short notes are damped faster than long ones, so that they don't pile up. A limiter rounds off whatever still passes nine tenths of full scale, though no tune is known to.

### Your tunes

- Your tunes are kept in the browser, and every tab shows the same one. If two tabs save at the same moment, the later wins, except that links are guarded.
- Of links that are opened together, any one ends up open, and the others are in the menu. Each link's tune is also kept separately in the browser, until the page has been open for a minute. If another tab saves over it in that time, it's put back in the menu.
- An example whose title and notes are untouched opens from the menu with its own tempo, scale and shortest echo. The texts that the examples had before they were marked count as untouched too.
- Opening a tune switches every color of arch on again, but deleting one doesn't.
- A saved or linked tune's tempo and shortest echo are checked as it's read.

These are proved of the list. That the menu acts on the right tune, and that tabs take links in when they save over each other, is only tested.

- Opening a tune keeps all your other tunes, though exact copies of the one that's opened become one. A tune isn't yours, and is never added to the menu, if its title and notes are both blank, or both an example's.
- Taking in the links that are waiting adds each new one's tune, if it's yours and isn't there already, and changes no other tune.
- Deleting a tune takes just that one from the list. Every other keeps its title, notes and settings.

### Other limits

- Just after a scale is chosen, its menu still has the focus. So F changes the scale to F major and doesn't fold, and P does nothing.
- "New tune" doesn't unfold the picture, so no arch rises until you press Unfold.
- A zoomed picture doesn't follow the focus, so a phrase that's tabbed to can be out of sight.
- The page fits a screen 360 pixels wide. At 320, two of the legend's counts are cut off.
- The caption says that no phrase has come back whenever there's no arch, even if a match was dropped as a slide.
- If what's saved can't be read, the page opens on the minuet without saying so. The next save copies the old text to "shelf.unread" in the browser's storage, which nothing on the page can open.

## The code

It's all in site/src, where a transformation is called a `Change`.

| Files | What they hold |
|-|-|
| music/, analysis | The rules of matches, runs, phrases and kits, and one type that gathers their results and their claims |
| library, changeover | The saved tunes, and what's reset when one takes another's place |
| sharing, inbox | Links, and the guard that keeps them from being lost |
| study, switches, folding | The open tune's analysis, which of its arches and kits are shown, and whether it's folded |
| choice, pointing | The chosen arch, and what's pointed at, named and dimmed |
| player, speaker, instrument | What's playing, when each tone is struck, and how it sounds |
| app, views/ | The page and its drawing |
| The others | Plain functions for layout, timing, words, the examples and the list of tunes |

Tests are filed by subject. The page tests share the helpers in fixtures.tests, and music/samples.tests generates tunes. Arches and phrases are compared with a slow model's, a student works passages out from their labels alone, and random runs of pointing are compared with a model too. An index or a range that the compiler couldn't prove safe is checked at run time.

The scripts in test/ drive the built page. They record its sound into memory, so they say nothing of whether a device's speakers wake up. slow/live_sound.mjs listens in real time and needs a quiet machine, so it's run by hand, as its top says.

Some code says things a second time so that it can judge other code, and must never be merged with what it checks. That's music/meaning.stet, wording.stet, every spec function, music/musician.tests, student.tests and the model in pointing.tests.

The page uses Stet's look, icons, data table, code field, zoomable picture, menu, toasts, tooltips and shortcuts. It leaves out tabs, since the tune turns into its kit within one picture, and Phrases and Figures change only a part of that, so they're the look's segmented buttons. It leaves out dialog, since a deletion has Undo, and panes, since the page scrolls and doesn't fill the window.
