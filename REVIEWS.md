# Reviews

## 2027-01-08, a second review, at bd3788b

Two more bugs, in the live sound and in opening links. The code hasn't changed since the review below, so its bugs and questions are still open.

### Bugs

**1. Holding the period key while a tune plays stalls the sound, and the notes go on lighting.** Paste the Minuet in G's notes twice over, which makes 252 notes, and press Play. Hold period for two seconds, at 30 repeats a second, and let go.

The tune should sound at once from the note that was reached. README.md offers that key for moving through a tune, and says that every note that's lit has been struck. But in all five tries, the browser made only 0.2 seconds of sound in the 2.8 to 4.6 seconds after the key was let go, while 11 to 17 notes lit up. Then it recovered.

- With the minuet three times over, holding the key for one second stalled it for another 3.0 to 4.2 seconds, in all five tries.
- The minuet as it comes stalled in two tries of five, for about a second after a two-second hold. Comma does it too.
- Plain playing kept time, even with 400 notes, and so did the minuet when the key was held during a pause.

These times are from the page's audio clock, in headless Chromium on four cores with no speakers, so they'll differ by machine. Nobody listened.

**2. When two links are opened at the same moment, one of their tunes is dropped without a word.** Make a link to "One", `C D E`, and another to "Two", `G A B`. In a browser that has neither, open both in new tabs at once, as "Open all" does for a folder of bookmarks.

One should be open and the other in the menu, as they are if the links are opened a tenth of a second apart. README.md says that opening a tune keeps all your other tunes. But in all nine tries only one was saved. Both tabs show that one, with no message. With three links, one or two were dropped in each of six tries. The tab's address and history no longer hold the link, so it has to be found and opened again. A tune that was saved beforehand was never lost.

### For the owner to decide

1. **Should F fold the tune just after a scale is chosen?** In the minuet, choose "C major / A minor" and press F. The Scale menu still has the focus, so nothing folds, and the scale is changed to "F major / D minor" and saved. The echoes go from 10 to 7. P does nothing there. That's how a browser's menus work, but a student may not notice the new scale.
2. **Should "New tune" unfold the picture?** Fold the minuet, and press "New tune". The picture says "Type a phrase twice, and an arch will rise." Type `C E D G C E D G`, and none rises until Unfold is pressed.
3. **Should the picture follow the focus when it's zoomed?** Zoom in twice on the minuet, and Tab through its phrases. The caption names each, but the strip stays out of sight.
4. **Does a screen 320 pixels wide matter?** There the minuet's counts for "Higher or lower" and "Upside down" are cut off. At 360 they fit.

### What was tried

All of it was on the built page, in Chromium. The matching rules weren't modeled again.

- **Random use.** About 24,000 clicks, taps, keys, edits and changes of tune or setting, mixed with playing and folding, at a desktop's size and a phone's. Nothing panicked. After each, the saved title, notes, tempo and scale were those on the page, and every row in view had its arch.
- **Typing.** Tab and Enter in the notes, Undo and Redo across both fields and across tunes, an input method, half an emoji in a title, and where mistakes are marked. With storage blocked, the page works, and says that it can't save.
- **Reaching an arch.** Every arch of the five examples has a place where it can be clicked. Scrolling the table reaches every arch, even in a tune of 400 notes, and Tab reaches all 22 of the minuet's rows. F and Escape in the menu of tunes don't fold or stop the tune.
- **The kit's size.** Six figures, each played from 2 to 11 times, always folded into one part. The unmarked minuet's kit is the same size whether it's written once, twice or three times.

## 2027-01-08, at 9d92471

Two small bugs, both in the caption. No wrong arch, form, kit or note was found.

### Bugs

**1. A phrase that's tabbed to or pointed at loses the caption.** The ticket and README.md say that while a phrase, piece or stack is pointed at or tabbed to, the caption names it, even if an arch is chosen. Each case is in the Minuet in G, and the caption should read "Bars 13–16: part b′, the first 10 notes of b, the same, then 6 of its own" unless it says otherwise.

- Click the arch "Bars 1–6 to bars 9–14: the same", move the pointer off it, and Tab to b′. Move the pointer over the first a, and out of the picture. b′ still has the focus, but the caption names the arch, and b′ no longer dims the arches that have no note in it. When folded, crossing a stack does the same.
- Tab to c, and press F. c still has the focus, so the caption should read "Bars 17–20: part c, the original". It reads "126 notes folded down to 91, in 7 parts". It also does if the pointer rests on a phrase as F is pressed.
- Click the first a, rest the pointer on d′, and press Shift+Tab. The caption should go on naming d′, but it goes back to the headline.
- On a touch screen, tap that arch, and then tap b′ twice. The first tap names b′, and the second names the arch, though it's b′ that has the focus.

**2. An arch can keep the caption after the pointer has left it.** Type `C4/4 E D G ; C E D G ; A B A F`. With the cursor still in the notes, rest the pointer on the arch, or on its row in the table. Press Ctrl+A and Backspace, move the pointer to a corner of the page, and press Ctrl+Z.

Nothing is pointed at or chosen, so the caption should read "12 notes, 1 echo. Form: a a b", and pointing at b or tabbing to it should give "Notes 9–12: part b, the original". All three times it reads "Notes 1–4 to notes 5–8: the same". That lasts until the pointer crosses an arch or a row again.

### For the owner to decide

README.md allows each of these, and each could hurt or mislead a student.

1. **Should the page say when it can't read the saved tunes?** With two tunes saved, and the last five characters of the browser's key "shelf" cut off, it opens on the minuet with neither in the menu, and no message. The next save moves the text to "shelf.unread", which nothing on the page can open.
2. **Should a repeated note match a trill?** In A harmonic minor, F♯ to G is no step. So `C#4/4 C# C# C# | F# G F# G` is "3 scale steps higher", and `F#4/4 F# F# F# | F# G F# G` is "upside down in the scale". It follows from the ticket's "halfway", but the ends don't sound alike. Both need that scale to be chosen.
3. **Should the hint say that nothing came back, when something did?** With a shortest echo of 6, `G/4 G/8 E/2 | D/4 D/8 F/2 | E/4 E/8 G/2 | F/4 F/8 A/2 | G/4 G/8 E/2` has no arch, as was decided. But the caption says "No phrase of 6 notes or more has come back yet", though notes 3–8 return as notes 9–14.

### What was tried

All of it was on the built page, in Chromium.

- **The proved rules.** 900 generated tunes, in all 24 scales and two thirds of them written around a harmonic minor's seventh, were compared with a new model of README.md's rules. The guess, all 2,000 arches, their labels, the phrases' labels and the drawn notes agreed.
- **Size.** Eight tunes of about 400 notes, with up to 11,187 echoes and 400 phrases, each opened in under a second, and folded. So did a note tied for 2,000 bars, 20,000 rests and 20,000 mistakes.
- **Odd text.** Ties across marks and rests, repeat signs, CR and CRLF, unusual spaces, emoji, both ends of the piano, and links with bad settings. Replacing a long tune that had mistakes in it, and undoing that.
- **Saved tunes.** Two tabs, a frozen tab, going Back to a cached page, deleting and undoing, and full storage, which gets a warning. A tab of the page from before the harmonic minors left a newer tab's tunes alone, and said that it couldn't save. Two tunes that are alike in title, notes and settings become one when either is opened, which loses nothing.
- **Controls and sound.** The keyboard, touch, seeking while zoomed, sorting the table, and the pitch and time of each tone for a tune, an arch and a phrase with F♯ and G. The sound itself wasn't listened to.
