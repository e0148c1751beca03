# Reviews

Nothing below is still open but the lost tap on a phone. The other bugs are fixed, a mistyped note is now refused whole, and the owner has settled the other questions as the page behaves, which README.md describes.

## 2027-01-09, after Dot

Songs are in the ticket's shorthand, with `|` between bars. All of this was seen on the built site, in Chromium.

### Bugs

**1. Undo stops at a half-typed or half-erased note, which she never meant to write.** README.md says that all that's typed in one visit to a field is one step. So one Undo should give back what the row had before the visit.

| The row has | In one visit to its field | Then | Right | What it gave |
|-|-|-|-|-|
| `s,:ba` | In the note, press End, Backspace twice and Enter | Undo | `s,:ba` | `s:ba`, an octave too high |
| `s,:ba` | In the note, press End and Backspace twice | Ctrl+Z | `s,:ba` | `s:ba` |
| a rest | Type the note `s,` | Ctrl+Z | a rest | `s` |
| a rest | Type the syllable `ham` | Undo | a rest | `d:h` |
| a tie | Type the note `fe` | Undo | a tie | `f` |

Every row of a new song is a rest, so she meets this as soon as she writes one. Another Undo gets the row back, but the half-way note looks like a real one, and is what's saved.

**2. Deleting or adding an earlier bar while the song plays skips or repeats a bar.** README.md says that a change is heard from the next bar line, and a change to a bar that's over should leave the rest to be sung once each. The bars here have 1 step, at tempo 60, and bar 1 is picked.

- Play `d | r | m | f | s`, and choose *Delete this bar* while r sounds. It should sing d r m f s. It sang d r f s.
- Play `d | r | m | f`, and press *New bar* while m sounds. It should sing d r m f. It sang d r m m f.

### For the owner to decide

These look deliberate, or are gaps that README.md names, but each could hurt.

- **Should a message say when an edit changes what a tie elsewhere holds?** None does, even for a tie in a later bar. In `(d r) - | - -`, making r a rest silences the rest of both bars, and removing r has d sung through them. In `(d r) . -`, outdenting r makes the silent tie sound.
- **Should weighting a tie at the start of a bar say that the held note has changed?** In `d | - .`, giving the tie ×3 holds d half a step longer, with no message. In `d - .` the same edit has one. README.md's "even from the bar before" promises it, but a test takes such a note as the first beat's own.
- **Should Dot put an emptied note back first, as the keypad's note keys do?** Empty the note of `d':ka` in `d':ka r` and click Dot. It becomes a rest, loses "ka", and is refused as not being a note, until Undo. Erase it a letter at a time and press Ctrl+., and the result is `d:ka*3 r`, an octave down.
- **Is Ctrl+. enough for "can be reached by keyboard"?** Tabbing from a row to Dot picks the bar's last row on the way, which can never be dotted.
- **Should the song's pulse depend on its length?** Four bars of 12 steps, with their steps cut in 5, 7, 8 and 3, have a pulse of 1/840 step. Repeated to 100 bars, the same music is "too fine to count".
- README.md's question about dotting r in `(d r) s` is still open.

### Tried, with nothing wrong

- **Dots.** Most of the ticket's cases, dots across a beat's end, and 700 presses in 70 random songs of up to four levels, of which 74 made a dot. Each one's weights or refusal, and then each song's entries and breaths, matched a separate model in exact fractions.
- **Undo.** Eight runs of 120 random keys and clicks. Each was undone to its start, redone to its end and reloaded.
- **Saving.** Two tabs typing in turn, deleting a bar and a song under the other tab, and a full store, which gives a notice. Files that were empty, cut short, doubled, nested 100,000 deep or out of range were refused.
- **Text.** Markup, quotes, emoji, composed input, and a file with a byte order mark.
- **Sound.** The times and pitches given to the oscillators, after a dot, across a tie, and for the first bars of 100 at tempo 160. Nothing was listened to or printed.
- **Size.** With 100 bars, a key took 0.13 s at eight notes a voice. At 96 notes a voice, opening took 7 s and a dot 1.6 s. Dot fits at 360 pixels.

## 2027-01-09, a second look

This looks where the review above didn't: printouts, lessons, long playback and touch. It's the same code, so that review's bugs and questions stand. All of this was seen on the built site, in Chromium 156.

### Bugs

**1. The page's Print button leaves most of a long song's cues off the paper.** README.md says that paper gets every cue.

- Make 25 bars of 4 steps, each with `d:a r:b m:c f:d` in the Leader and the Alto. In a window of 1280 by 900, open *Cues*, press the page's *Print* button and save as PDF.
- It should print all 100 cues, as it does when the print is begun from outside the page (`Page.printToPDF`).
- It printed the first 21, ending at bar 6, "1 of 4". Then came "[… +79]", and the rest of its six pages had only the column headings.

A second press did the same. With 80 cues all were printed, and with 84, 96 or 240 only 21 were drawn for the printer. To see it without a dialog, start Chromium with `--kiosk-printing --ozone-platform=headless` in place of `--headless`, with Save as PDF as its last printer.

**2. A long song gains pauses at its bar lines while the chart is showing.** Each bar should begin as the last ends, since the page is for teaching exact time and README.md says that the sound comes first. Make 100 bars of 4 steps at tempo 120, with `(d:a r:b)` four times in every voice, and press Play. These are the silences in the times given to the oscillators, over the first 16 bar lines.

| While it plays | Bar lines with a pause | Each pause |
|-|-|-|
| Nothing is touched, at 1280 pixels (two runs) | 1 | 0.10 s |
| She types in a syllable | 4 | 0.12 to 0.19 s |
| Nothing is touched, at 390 pixels, with the processor slowed four times to stand for a phone | 10 | 0.11 to 0.21 s |
| The same, with 32 bars | 1 | 0.10 s |

A note here lasts 0.25 s. There were no pauses in the slowed run with *Teach this bar* showing, nor at full speed with *Cues*, with 32 bars or at 390 pixels.

**3. On a phone, the first tap on the keypad after a mistyped note can be lost.** At 390 by 800, with `d:a r:b m:c f:d`, tap the first note's field and type `x`, so that the hint shows. Then tap the keypad's *l*. The note should become `l:a`. The hint went and the note stayed `d:a`, until a second tap. *Tie*, *Rest* and *Split in 3* were lost too. The first tap worked when the page was scrolled to its very end.

### For the owner to decide

- **Should *Songs* tell apart songs with the same title?** Download a song, change it, and open the file again. The list then has two lines that look the same, with no date and no mark on the one that's open. So she can't tell which one she's deleting for good.
- **Should a note that the page doesn't know be refused as a whole?** Type `fi` or `doh'` and press Enter. The hint goes, and the row keeps `f` or `d`, a semitone or an octave below what she meant.
- **Should a syllable typed on a tie keep the held pitch?** In `s:ha -`, typing "a" on the tie gives `s:ha d:a`. Neither README.md nor Help says that it becomes a doh.
- **Should paper give the tempo?** It gives the key but not the tempo, though the breaths that it marks depend on that.

### Tried, with nothing wrong

- **Lessons.** In random songs, 1,171 figures matched a separate model in exact fractions: cuts, counts, each voice's syllables, entries, breaths and cross-rhythms. Of them, 183 had a cross-rhythm and 20 were too fine to count.
- **Sound.** In short random songs with ties, 501 notes had the model's time, length and pitch. Nothing was listened to.
- **Random use.** Four runs of 700 actions mixed edits and Undo with playing, looping, muting and changing views, at three widths. None gave an error, and each song survived a reload.
- **Paper and Cues.** Pages of A4 PDFs of a 21-bar chart, its cues and two lessons were looked at. On the screen, all of 240 cues could be scrolled to at three widths.
- **Saving.** A tab that was frozen, or left and returned to by Back, had another tab's changes. An edit survived a reload or a close 30 ms later, though one was lost by a close in the same instant. A download with an odd title opened again, twice.
- **Keys.** Every shortcut in an emptied or mistyped note, Ctrl+Z in the title after a change of voice or song, and Remove's key and Ctrl+Z behind a dialog.
