# Arches Over a Tune

Type a melody, and hear it beneath arches that join its repeated phrases, including those that return higher, slower or upside down. The page synthesizes its own sound, and has no server.

It's written in Stet, whose pages are experimental, and has only been tried in Chromium.

    stet run --watch    # serves it at http://127.0.0.1:8080, and needs Node 22.15 or later
    stet prove          # proves the claims
    stet test           # runs the tests, and needs Chromium

## Using it

- **Type** names and lengths, as in `D5/4 G4/8 A B C5 | D/2.`, or pick an example. An octave and a length carry on until you write another, but every sharp and flat has to be written. The rest of the notation is under the field.
- **Play** (P). A spark leaves each phrase, and its arch lights as the echo arrives. Click among the notes to move there. Escape stops.
- **Click an arch,** or its row in the table, to hear both ends together, one to each side.
- **Fold** (F) stacks each phrase on its original. The strip of letters says how the parts go back together. Click a part or a letter to hear it.
- Your tunes are kept in the browser, and **Copy link** shares one.

## Its rules

1. Every arch joins passages that match exactly under its named transformation.
2. A match wholly contained in a longer one at both ends is hidden.
3. Unfolding the kit restores every pitch and duration of the melody.

Where [the brief](SPEC.md) was silent, this is what was decided:

- A transformation moves a phrase, may mirror it, and multiplies its lengths and inner rests by one ratio.
- Steps are counted in semitones, or else along the scale, and the arch's name says which. The scale is major or natural minor, and is guessed unless you choose it. A note outside it counts as halfway between its neighbors.
- Pitches are the piano's keys, so A♯ matches B♭. A tune has one voice, and up to 400 notes.
- An arch's two ends never overlap, and each has at least the "shortest phrase" of notes. The second rule holds even if the longer match has another transformation.
- When a figure of three notes or more is played several times running, its playings are counted from the run's first note, with or without bar lines. The figure may change in a different way each time, and may itself be a group of playings. Two neighboring playings get their arch unless a longer match hides it. A match that only slides along the run, with ends that touch but start partway through a playing, gets no arch.
- A run begins as early as it can. So an upbeat that fits the figure is its first note, even if that note also ends the run before.
- Where two runs overlap, the earlier keeps its count. A figure of another size that repeats inside a run has its own count, unless it's as long as a group of that run's playings. Then its count waits for a playing to start.
- At most the longest 120 arches are drawn, and the page says when there are more.
- Notes that are left over between repeats become parts too, however few they are. Any single note is a transformation of any other, so lone notes share a part.

## What's proved

These hold for every list of notes, in calls that return. The first five are claims on the type `Analysis`, from which the page draws its arches and its kit.

- In each echo, every note's pitch, length and time is what its transformation makes of the matching note in the phrase.
- No echo lies, at both ends, inside any longer match, whether or not that one is drawn.
- In a run, no echo whose ends touch, and are each as long as the figure, starts partway through a playing.
- Two neighboring playings have their echo unless a longer match hides it, and so do any two passages that match without touching. This and the line above leave out a run that begins in the middle of another.
- Unfolding the kit gives back every note, with its pitch, its length and its start.
- The search misses no match, other than those inside one that it returns.
- Opening a tune keeps every other one whose notes someone typed. Saving them in the browser is only tested.

## What's only tested

- That the proofs' definition of a match is the musical one. The search is compared with a slow model that works from steps and rhythms, on generated tunes of white keys. Sharps and flats have handwritten cases.
- Whose count holds when one run begins in the middle of another. That includes starting a group where one of its playings does.
- Reading the typed text, guessing the scale, and the words that name a transformation.
- That the kit is small. The cuts are a greedy guess, so it isn't always the smallest.
- Picking the longest 120 echoes, the drawing, the controls, links, and which tones are sent to the synthesizer and when. A test runs the synthesizer, but none listens to it.

## The code

In site/src, music/ has the rules, and analysis.stet gathers their results. study, player, folding and sharing hold the page's state, speaker makes the sound, and views/ draws. The other files are plain functions for layout, timing, words and saved tunes.

It uses Stet's look, icons, data table, code field, zoomable picture, menu, toasts, tooltips and shortcuts. It leaves out tabs, since the tune turns into its kit within one picture; dialog, since a deletion has Undo; and panes, since the page scrolls and doesn't fill the window.
