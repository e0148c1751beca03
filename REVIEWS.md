# Reviews

## 2027-01-09, after Dot

Songs are in the ticket's shorthand, with `|` between bars. All of this was seen on the built site, in Chromium.

### Bugs

**1. Undo stops at a half-typed or half-erased note, which she never meant to write.** README.md says that all that's typed in one visit to a field is one step. So one Undo should give back what the row had before the visit.

| The row has | In one visit to its field | Then | Right | What it gave |
|-|-|-|-|-|
| `s,:ba` | In the note, press End, Backspace twice and Enter | Undo | `s,:ba` | `s:ba`, an octave too high |
| `s,:ba` | In the note, press End and Backspace twice | Ctrl+Z | `s,:ba` | `s:ba` |
| a rest | Type the note `s,` | Ctrl+Z | a rest | `s` |
| a rest | Type the syllable `ham` | Undo | a rest | `d:h` |
| a tie | Type the note `fe` | Undo | a tie | `f` |

Every row of a new song is a rest, so she meets this as soon as she writes one. Another Undo gets the row back, but the half-way note looks like a real one, and is what's saved.

**2. Deleting or adding an earlier bar while the song plays skips or repeats a bar.** README.md says that a change is heard from the next bar line, and a change to a bar that's over should leave the rest to be sung once each. The bars here have 1 step, at tempo 60, and bar 1 is picked.

- Play `d | r | m | f | s`, and choose *Delete this bar* while r sounds. It should sing d r m f s. It sang d r f s.
- Play `d | r | m | f`, and press *New bar* while m sounds. It should sing d r m f. It sang d r m m f.

### For the owner to decide

These look deliberate, or are gaps that README.md names, but each could hurt.

- **Should a message say when an edit changes what a tie elsewhere holds?** None does, even for a tie in a later bar. In `(d r) - | - -`, making r a rest silences the rest of both bars, and removing r has d sung through them. In `(d r) . -`, outdenting r makes the silent tie sound.
- **Should weighting a tie at the start of a bar say that the held note has changed?** In `d | - .`, giving the tie ×3 holds d half a step longer, with no message. In `d - .` the same edit has one. README.md's "even from the bar before" promises it, but a test takes such a note as the first beat's own.
- **Should Dot put an emptied note back first, as the keypad's note keys do?** Empty the note of `d':ka` in `d':ka r` and click Dot. It becomes a rest, loses "ka", and is refused as not being a note, until Undo. Erase it a letter at a time and press Ctrl+., and the result is `d:ka*3 r`, an octave down.
- **Is Ctrl+. enough for "can be reached by keyboard"?** Tabbing from a row to Dot picks the bar's last row on the way, which can never be dotted.
- **Should the song's pulse depend on its length?** Four bars of 12 steps, with their steps cut in 5, 7, 8 and 3, have a pulse of 1/840 step. Repeated to 100 bars, the same music is "too fine to count".
- README.md's question about dotting r in `(d r) s` is still open.

### Tried, with nothing wrong

- **Dots.** Most of the ticket's cases, dots across a beat's end, and 700 presses in 70 random songs of up to four levels, of which 74 made a dot. Each one's weights or refusal, and then each song's entries and breaths, matched a separate model in exact fractions.
- **Undo.** Eight runs of 120 random keys and clicks. Each was undone to its start, redone to its end and reloaded.
- **Saving.** Two tabs typing in turn, deleting a bar and a song under the other tab, and a full store, which gives a notice. Files that were empty, cut short, doubled, nested 100,000 deep or out of range were refused.
- **Text.** Markup, quotes, emoji, composed input, and a file with a byte order mark.
- **Sound.** The times and pitches given to the oscillators, after a dot, across a tie, and for the first bars of 100 at tempo 160. Nothing was listened to or printed.
- **Size.** With 100 bars, a key took 0.13 s at eight notes a voice. At 96 notes a voice, opening took 7 s and a dot 1.6 s. Dot fits at 360 pixels.
