# Rhythms Within Rhythms

A page for a choir's composer. She outlines each voice as bars, beats and weighted parts, in tonic sol-fa. The page lines the four voices up exactly, finds the pulse to count them in, and marks where they enter together and where everyone can breathe.

It's written in Stet, whose pages are experimental, and has only been tried in Chromium. It has no server.

    stet run --watch    # serves the page, and needs Node 22.15 or later
    stet test           # runs the tests, some of them in Chromium
    stet test --scripts # also checks the built site's printout, in test/
    stet prove          # proves the claims
    stet release        # writes the site to site/dist

## Using it

- **Write.** Pick a note on the chart, and its bar opens in the outline. Type a note (`d r m f s l t`, `fe`, `s,` or `d'`) and a syllable, or use the keypad. A dash is a tie, and an emptied note becomes a rest when its field is left. A mistyped note is refused.
- **Divide.** A bar lasts a number of *steps*, and each voice cuts it into its own beats, so the leader can have three where the basses have two. Split a beat into parts, give a part more weight, or indent a note to squeeze it into the one before.
- **Dot.** *Dot*, or Ctrl+. from the note's row, makes the picked note half as long again, with time from the next note or rest.
- **Teach.** A busy bar is cut into *figures*, each with its own count. *Rehearsal chart* draws each bar to scale, with its steps, cuts and pulses. *Teach this bar* shows a bar, or the figure that's picked, as a wheel, with the counts on which each voice sings. *Cues* lists the syllables that fall together, and the breaths. A voice whose notes may be too crowded to read, on the screen or on A4 paper, is also written out above its bar. A bar that's wider than the chart has buttons that scroll it.
- **Listen.** Play the song, or loop a bar or a figure, with any of the voices and a click on the pulse. A change, including muting, is heard no later than the first bar line, or a figure's first time round, that's over a second away. Stop stops at once.
- **Keep.** Songs are saved in the browser as they change. *Songs* downloads and opens them as files. A saved song that can't be read is left as it is, and the sample opens instead. *Help* lists the keys.
- **Undo.** All that's typed in one visit to a field is one step, or none if it leaves the song as it was. Undo goes back 200 steps, until the page is reloaded, another song is opened or another tab makes a change.

## Rules beyond the brief

- The "smallest common pulse" is the fewest equal pulses in a bar on which every note begins and ends. The chart also gives the longest pulse that fits every bar. Over a million pulses is called too fine to count. For the song that's over all its bars together, so repeating the same music can make it too fine.
- Two voices are enough for a shared entry, and a tie isn't an entry.
- A breath is a silence of all four voices that lasts at least a fifth of a second, exactly, at the song's tempo. The whole silence counts, across any bar lines, but those at the song's start and end aren't joined. A shorter silence is marked nowhere.
- *Cues* lists a breath once, where it begins, with its whole length. The chart marks it in every bar that it reaches, and *Teach this bar* in every figure, with the length that falls there. A sliver is drawn wide enough to see.
- A tie holds whatever came before it, across beats and bars, and is silent after a rest. So rewriting that changes what's held, and an edit inside a beat can change how long a note from another is held, but never when it begins. No message says that an edit has changed what a tie holds, even in a later bar.
- Remove makes a *whole beat* one rest of the same weight, and moves nothing. If it's a rest already, Remove takes it away, unless it's the bar's only beat.
- Adding, weighting or taking away a whole beat divides that voice's bar afresh. That isn't an edit inside a beat, and a message says so if it shifts a note in another beat. A note is taken with its ties, and has shifted if it begins or ends at another time. One that's held over from the bar before counts as the first beat's own, so weighting the tie that begins a bar changes that note's length with no message. Moving a beat swaps it with its neighbor, and moves no other.
- An indented beat leaves a tie behind if the voice's next sound is a tie, in that bar or at the start of the next, and otherwise a rest. A part can leave its beat only from the end, into a whole-beat rest or tie that follows in the bar, since anything else would shift other notes.
- All tabs show the same song. Opening a song in one opens it in the others, and clears their Undo.
- *Songs* lists each song by its title, bars and key, and doesn't mark the one that's open. So two songs can look the same there, even when one is being deleted.
- Tenor and bass sound an octave below what's written.
- The limits are 100 bars, 12 steps to a bar, 12 parts to a division, weights up to 8, four levels, and 96 notes, rests and ties in one voice's bar. The whole song is worked out again at each key, which takes about 0.2 s for 100 bars of eight notes a voice, and seconds for a song at every limit.

### Typing a note

- **The chart follows** each key while the text is a note or a tie. While it's mistyped, the row is as it was before that typing, and while it's empty, as it was before the erasing.
- **A mistyped note is refused whole** when its field is left, as it is by Enter even in the last row. The row keeps its note and syllable, Undo gains no step, and a message names the text.
- **A shortcut** in an emptied or mistyped note acts on the row as it was before that typing, and so does the keypad in a mistyped one. Ctrl+Z there takes back only the typing.
- **In an emptied note,** the keypad's note and octave keys act as if it hadn't been emptied. Its other buttons, such as Dot, leave the field first, so they find a rest with no syllable.
- **A syllable typed on a rest or a tie** makes it a doh, whatever pitch the tie was holding.
- **A fault that remains:** on a phone, the first tap on the keypad after a mistyped note can be lost, since the keypad moves as the hint goes. The text is still refused, and a second tap works.

### Dots

- **A dot** makes a note exactly half as long again, or changes nothing. The note begins where it did. The voice's next note or rest in the bar begins that much later and ends where it did, and nothing else moves.
- **Only weights change,** so no row, pitch or syllable does. Where a division's parts have new lengths, its weights become the smallest whole numbers that give them, and other divisions keep theirs. A second press dots the note at its new length.
- **Across a beat's end.** A beat's last part can take its time from a rest in the next beat, since no note shifts. It can't take it from a note, since editing inside one beat never shifts a note outside it, so r in `(d r) s` is refused. A note that's a whole beat can take it from either. Like weighting a whole beat, that isn't an edit inside a beat, and the same message says that another note has moved.
- **A dot is refused,** with the reason and no step to undo, for a rest, a tie or something divided, if a tie or nothing follows in the bar, if the next note or rest would have no time left, or if a weight would be over 8. Only the next row gives time, even if a tie holds it on.
- **From the keyboard,** a dot is Ctrl+. in the note's row. Tab picks each row that it passes, so it reaches the Dot button with the bar's last row picked.

### Playback

- **Each bar begins exactly as the last ends,** and so does each time round a loop. A bar is handed to the speakers 0.9 s before it begins, and can't be changed after that.
- **The page can be busy for about 0.8 s** at a stretch before the sound suffers, counting the time that it takes to hand a bar over. Any longer can put a pause at a bar line, as an edit of a song near every limit may, but no bar is skipped.
- **After a bar is added, repeated or deleted,** or that's undone or redone, the song goes on with what now follows the sounding bar, and the playhead stays with that bar. If the sounding bar is deleted, it finishes with no playhead, and the one that followed it comes next. A bar that's been handed to the speakers counts as sounding, so one that's added just before it isn't sung that time.
- **After another tab's change,** the song goes on with the bar that has the next number.
- **If a change affects a note that's tied over a bar line,** all the notes that are tied over it are sung afresh.
- **The sound comes first.** If the speakers start up to two seconds late, every bar is played in full and in time, and the song stops once it's all been heard. The playhead runs ahead by that much. If that's over 0.9 s, a change counts from the playhead's next bar line. A longer delay can cut bars short.

### Figures

- **Cuts.** A bar is cut at each line between its steps, except one that's strictly inside a voice's whole beat when that voice begins or ends a note off the steps, in that beat or at its edges. A note is taken with its ties.
- **Counts.** A figure's count is the fewest equal pulses that fill it, with every beginning and end of a note inside it on a pulse. Over a million is too fine to count, and *Cues* then gives a place as "Step 3, 1/3 of the figure".
- **A bar stays one figure** if it has 8 pulses or fewer, or if cutting would give any figure a higher count than the bar's. A bar that's too fine to count is cut wherever it can be, even if a figure is still too fine.
- **Cross-rhythms.** A voice is *even* in a figure if it begins two or more notes there, the first at the figure's start and the rest at equal shares of its length. How long they're held doesn't matter, and a note that's held into the figure isn't one of them. The name lists the even voices' numbers of notes, once each and from the Leader down, as in "3 against 2". A number is only listed if it crosses another, which means that neither divides the other.
- **The chart** rules and numbers each figure's pulses from 1. Past 36 in a figure it does so only for the shared entries, and gives the count. Numbers that would collide take turns on several lines. Above them, each figure is a band with its steps and its cross-rhythm, even in a bar of one figure.
- **Picking.** Going to another bar picks its first figure, and so does adding or deleting a bar, or opening a song. A pick is remembered by its first step, so after an edit it's the figure that holds that step, or else the last. It isn't saved, shared between tabs or undone.
- **While the song or a bar plays,** the wheel and the counts follow the sounding figure, and picking a figure of the sounding bar also goes to that bar. While a figure loops they show the pick at once, though it may not be heard until the first time round that's over a second away.
- **A looped figure** sings afresh a note that's held into it, and stops one that's held past it. If an edit or a move leaves a bar of one figure, it loops that whole bar, and its button stays until it's stopped.
- **The click** is on each figure's own pulses, however the song is played. If they're under 0.07 s apart or too fine to count, it's on that figure's steps.

### On paper and in a small window

- **Cues never scrolls sideways,** from 360 pixels up or on paper. Its seven columns share the width, and a word that's too long for its column is broken across lines. On a screen of 768 pixels or less, each cue is a card that's headed "Bar 1" and leaves out the voices that have nothing in it.
- **Paper gets the whole of the view that's showing,** whether the page's Print button or the browser begins the print. So it gets every cue, though the screen draws only those in view. A song near every limit has some 18,000, which take 750 pages and about a minute to lay out.
- **A wide bar scrolls by itself,** with its steps, counts and voices together, by its two buttons or a sideways wheel or swipe. It has no scroll bar. Below 896 pixels the bars are in one row, which scrolls as a whole, and the buttons go as far as their own bar's ends.
- **The picked note is brought into view sideways** whenever it's picked, even again, or its bar is edited. If it's wider than the chart, its start is shown. Picking within a bar doesn't move the page up or down.
- **Paper gives the key but not the tempo,** though its breaths are those of the song's tempo.
- **Paper is always light.** Only the screen follows the device's dark mode.

## What's proved

The rules are in site/src/music, which has no vars or views. The proofs end at the values that it gives the page. So drawing, printing, typing, saving, Undo, the messages, and when and in what order bars are played are only tested.

**Time** (span.stet, layout.stet)

- **The parts of a beat add up to it exactly.** Each part, divided or not, gets its weight's share of its parent's time, at every level, and a voice's notes, rests and ties fill the bar with no gap or overlap.
- **What's laid out is what's written.** Each note, rest and tie appears once, in order, with its own pitch and syllable.

**Editing** (edits.stet, indenting.stet, validity.stet, song.stet)

These rules are about what's written. A tie holds whatever comes before it, so an edit can change what a later tie sings, even in another bar. Indenting a whole beat is the only edit that's proved not to.

- **Editing inside one beat never shifts a note outside it.** The other beats' rests and ties stay put too, with two exceptions. A part that's outdented from its beat replaces the rest or tie that was the next beat, and a dot on a beat's last part shortens the rest that follows.
- **Indenting a whole beat changes only it and the beat that it joins.** What the voice sings after them keeps its pitches and silences, to the end of the song.
- **Adding, taking away, weighting or dotting a whole beat can shift the other beats,** but it keeps their notes, in order. It keeps their weights too, unless it's a dot.
- **Swapping two beats moves no other,** and nor does clearing one with Remove. Remove clears any beat but a single rest, which it takes away.
- **An edit leaves the other voices and bars alone,** and the title, key and tempo. So does copying a line. Adding, deleting or resizing a bar changes no other bar, and resizing loses nothing that's been written. That the page passes on the bar, voice and part that she chose is only tested.
- **A valid edit is accepted,** which is one that makes sense where it's made and stays within the limits. That the others are refused is only tested, apart from a dot.
- **An edit that's only about time loses no word.** Weighting a part, dotting a note, or indenting or outdenting within a beat, keeps every note, in its order. The rest of what each edit does inside its beat is only tested, apart from a dot.

**Dots** (dotting.stet, spelled out in dotted.stet and validity.stet)

- **A dot makes the note exactly half as long again,** from where it began. The next note or rest ends where it did, and every other note, rest and tie keeps its time.
- **A dot loses no row, and changes no pitch or syllable.** A division with a part that begins or ends at another time gets the smallest weights that give its parts' lengths, and the others keep theirs.
- **A dot is made exactly when the rules above allow it,** and a refused one leaves the song as it was.

**The score** (`score_of` in score.stet, whose claim is spelled out in faithful.stet and ties.stet)

- **Each voice is shown with its own line,** and with its ties followed across beats and bars. It sounds just when, and at the pitch that, its notes and ties say. That no held note is listed twice is only tested.
- **Voices enter together only at exactly equal times.** An entry lists just the voices that have a note written to begin at its time, no such meeting is missed, and entries come in order, once each. The note that's looked up for a cue is the one that begins then.
- **A moment is marked as a breath exactly when it's in a silence of all four voices that lasts a fifth of a second or more,** across any bar lines (breaths.stet, spelled out in silences.stet). So no breath falls in a written note. **Each such silence has one cue,** where it begins and with its whole length, and there are no others. Passing on the song's tempo, and making each cue a row of the table, are only tested.
- **A bar's pulse is the smallest count on which every note begins and ends,** and so each entry falls on a count. **The song's pulse is the longest that goes into every bar's.** A bar is called too fine only if it would take over a million pulses, and the song only if all its bars together would.
- **Nothing overflows** in working out the score, the breaths or either pulse, for any song within the limits, and no index is out of range. The same goes for an edit, leaving aside its two counts of levels and sounds. Running out of memory or stack isn't covered, and nor are the views' own sums or naming a cross-rhythm.

**Figures** (figures.stet, spelled out in counting.stet)

- **A bar's figures fill it exactly,** so each moment is in just one. **Each has the smallest count on which its notes begin and end,** and is called too fine only if that's over a million. No figure counts higher than a bar that can be counted.
- **A bar is only cut where the rule for cuts says,** and then at every such place. One of 8 pulses or fewer stays whole, and one that's too fine is cut wherever it can be. That no other bar is left whole without need is only tested.
- **Two notes in a bar get the same figure and count exactly when they begin at the same time.** A figure that's too fine gives no counts. Naming a cross-rhythm and remembering the pick are only tested.
- **Nothing overflows** in cutting a bar, counting its figures or finding a note's count.

**Playing** (performance.stet)

- **A muted voice is given nothing to sing in the next bar that's handed to the speakers,** and a note that it's holding is marked to be cut off. How soon that is, keeping track of what's being held, and playing everyone else, are only tested.
- **A looped figure is given the length of its steps, and just what's sung in them** by the voices that aren't muted. At each moment inside the figure a voice has the pitch that's written, and outside it none. Turning those exact times into seconds and pitches into keys, keeping repeated notes apart, and starting each time round as the last ends are only tested. So are the clicks.

## What's checked as it runs

The limits are conditions on the types. A song is checked against them when it's read from a file or from the browser's storage, and a line is checked after each edit. The proofs start from a song that has passed.

## What's only tested

- Whole scores are compared with two plain models. One writes simple rhythms out on a grid (model.tests). The other takes four levels and weights up to 8, and also checks the breaths, the song's pulse, the figures and their counts, what's sung after an indent, each dot's weights or its refusal, when notes are said to have moved, and each note's pitch and time in playback and in a looped figure (timeline.tests).
- Every kind of edit is compared with a flat model of the words, at every level, and moves no note outside the part that it shares out afresh (edits.tests).
- A file is tried on both sides of the limits on bars, steps, parts, weights, levels and sounds, and songs are saved and read back.
- Page tests read back the chart, the outline, the lesson and the cues, including for the finest rhythms that can be written. They also cover dots, picking a figure, undo, the keys, saving, damaged songs, deleting, files, two tabs, the playhead, a phone's width and random use.
- listening.tests sees all that's sent to the synthesizer: muting, clicks, loops, changes made while a song plays, a faked audio clock that starts late, and how much has been queued at each moment. No test hears the synthesizer itself, so its sound and its cutting off of a note are only run, and nobody has listened to it.
- order.tests adds, repeats and deletes drawn bars during play, with Undo and Redo, and compares what's sung and the playhead with a plain list.
- typing.tests types drawn keys into notes, rests and ties, leaves the field in each way, and checks the song, the message and every stop of Undo and Redo.
- With the print styles on, the controls are hidden and the sample's bars fit the width. On the screen and with those styles, each note fits its cell or is written out and no two pulses' numbers collide, in the fonts that the test has.
- Drawn songs' cues are checked for anything cut off or past an edge, at nine widths and with the print styles, where they're also counted against the score. Wide bars are scrolled from end to end at four widths with their rows lined up, and picked and edited notes are seen to come into view.
- The scripts in test/ drive the built site in Chromium. They compare pictures of each view's print layout in light and dark mode, check the size of the cues' type, and count 18,000 cues at the moment of printing. They also print each view to a PDF, by the Print button and by the browser, and read back what the printer is given. Nothing has been printed on paper.
- slow/steady_playback.mjs, which is run by hand as it says at its top, times 16 bar lines of a 100-bar song in Chromium: untouched, while she types, and at a phone's width with the processor slowed four times.

## Stet's parts

The page uses the starter's look, icons, uploads, extra/data_table, extra/undo, and the dialog, menus, shortcuts, tabs, toasts and tooltips widgets. It leaves out these:

- **extra/tree_view** keeps the focus on the tree and uses typed letters to jump between rows. Here each row is a pair of fields to type in.
- **extra/sortable** orders flat lists, and dragging a part to another beat would shift that beat's notes.
- **extra/panes** keeps its panes in one arrangement and cuts them off on paper. The sheet has to stack on a phone and run over printed pages.
- **extra/zoomable** scales a fixed picture, but the chart wraps its bars to fit.
- **widgets/combobox** would take the arrow keys, which move between rows, to pick a name that's one or two letters long.
