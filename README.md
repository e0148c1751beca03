# Rhythms Within Rhythms

This page helps a choir's composer teach rhythms that cross, such as a leader's three notes against the basses' two. She writes each of four voices in tonic sol-fa, as bars, beats and parts of beats. The page lines the voices up exactly, finds the pulse to count them in, and marks where they enter together and where everyone can breathe. It can play the song and print it.

The page runs in the browser, with no server, and saves songs there. It's written in Stet, whose pages are experimental, and it has only been tried in Chromium.

## Start it

You need `stet`, and Node 22.15 or later. Run this in the project's folder, and open http://127.0.0.1:8080.

    stet run --watch

## Teach three against two

A bar lasts a number of *steps*, which the choir's feet keep, and each voice cuts that time into its own *beats*. You write one voice's bar at a time in the *outline*, which has a row for each beat, and the chart follows.

1. Press *Songs*, and then *New song*.
2. Above the outline, change *4 steps* to *2 steps*. Each voice now has two rests.
3. Press *Add*, so that the Leader has three beats.
4. Click the first row's note, where it says "rest". Type `s`, `l` and `s`, with Enter after each.
5. Click the syllable beside the first note. Type `wo-`, `za-` and `ni` in the same way.
6. Choose *Bass* above the outline. Give it the notes `d` and `s,` and the syllables `wo-` and `za`. The comma lowers a note by an octave.

The *Rehearsal chart* now says "6 pulses" and "3 against 2", and a line joins the two voices where they enter together.

*Teach this bar* says "Count to 6. Each pulse lasts 1/3 step." It draws the bar as a wheel, and gives the counts on which each voice sings:

| Count | 1 | 2 | 3 | 4 | 5 | 6 |
|-|-|-|-|-|-|-|
| Leader | wo- | | za- | | ni | |
| Bass | wo- | | | za | | |

*Cues* lists the syllables that fall together, and the breaths. This song has one cue:

| Bar | Count | Cue | Leader | Alto | Tenor | Bass |
|-|-|-|-|-|-|-|
| 1 | 1 of 6 | Enter together | wo- (s) | | | wo- (d) |

Press *Play* to hear it, or *Print* to put the view on paper. *Help* lists the keys.

## What's proved, and what's only tested

These are proved for every song within the limits:

- The parts of a beat add up to it exactly, and every note is laid out as it's written.
- Editing inside one beat never shifts a note outside it, and a dot makes a note exactly half as long again.
- Voices enter together only at exactly equal times, and no such meeting is missed.
- Each count is the smallest that fits, and the breaths are just the silences that are long enough.

The proofs end at the values that the page is given. So drawing, printing, typing, saving, Undo, the messages, and when and in what order bars are played are only tested. Nobody has listened to the page or printed it on paper. [The last section](#how-far-the-checks-go) says just how far the checks go.

| Where | What's there |
|-|-|
| site/src/music | This has the musical rules, as plain functions that begin with their claims. |
| site/src/music/specs | Each file defines the terms that are used by the claims of the file with the same name. |
| site/src/music/proofs | Each file has that same file's theorems and lemmas. |
| site/src | This has the page's state and views. Begin with app.stet, workspace.stet and editing.stet. |
| test and slow | These scripts drive the built site in Chromium. The one in slow/ is run by hand, as it says at its top. |

The other tests are in the .tests files beside the code.

    stet prove          # proves the claims
    stet test           # runs the tests, some of them in Chromium
    stet test --scripts # also runs the scripts in test/
    stet release        # writes the site to site/dist

## The rules

### Limits

A song can have 100 bars, with 12 steps to a bar. A division can have 12 parts, with weights up to 8. An outline can have four levels, and one voice's bar can have 96 notes, rests and ties.

The whole song is worked out again at each key. That takes about 0.2 s for 100 bars of eight notes a voice, and seconds for a song at every limit.

### Writing

- **Picking a note** on the chart opens its bar in the outline. A note is typed (`d r m f s l t`, `fe`, `s,` or `d'`) or chosen on the keypad, and a dash is a tie.
- **A beat is divided** by splitting it into parts, giving a part more weight, or indenting a note to squeeze it into the one before.
- **A tie holds whatever came before it,** across beats and bars, and is silent after a rest. It isn't an entry. So an edit can change what a later tie sings, even in another bar, and no message says so. An edit inside a beat can change how long a note from another is held, but never when it begins.
- **Adding, weighting or taking away a whole beat** divides that voice's bar afresh. That isn't an edit inside a beat, and a message says so if it shifts a note in another beat. A note is taken with its ties, and has shifted if it begins or ends at another time. One that's held over from the bar before counts as the first beat's own, so weighting the tie that begins a bar changes that note's length with no message.
- **Moving a beat** swaps it with its neighbor, and moves no other.
- **Remove** makes a whole beat one rest of the same weight, and moves nothing. If it's a rest already, Remove takes it away, unless it's the bar's only beat.
- **An indented beat** leaves a tie behind if the voice's next sound is a tie, in that bar or at the start of the next, and otherwise a rest. A part can leave its beat only from the end, and replaces a whole-beat rest or tie that follows in the bar, since anything else would shift other notes.

### Typing a note

- **The chart follows** each key while the text is a note or a tie. While it's mistyped, the row is as it was before that typing, and while it's empty, as it was before the erasing.
- **An emptied note becomes a rest** when its field is left, as it is by Enter even in the last row. The keypad's note and octave keys act as if it hadn't been emptied. Its other buttons, such as Dot, leave the field first, so they find a rest with no syllable.
- **A mistyped note is refused whole** when its field is left. The row keeps its note and syllable, Undo gains no step, and a message names the text. The keypad acts on the row as it was.
- **A shortcut** in an emptied or mistyped note acts on the row as it was before that typing. Ctrl+Z there takes back only the typing.
- **A syllable typed on a rest or a tie** makes it a doh, whatever pitch the tie was holding.
- **A fault that remains:** on a phone, the first tap on the keypad after a mistyped note can be lost, since the keypad moves as the hint goes. The text is still refused, and a second tap works.

### Dots

- **A dot** makes the picked note exactly half as long again, from where it began. A second press dots the note at its new length.
- **The time comes from the voice's next row in the bar,** and from no other, even if a tie holds that one on. That note or rest begins later and ends where it did, and nothing else moves. A beat's last part can take time from a rest in the next beat, but not from a note, since that would shift a note outside its beat. So r in `(d r) s` is refused. A note that's a whole beat can take time from either, with the same message as for weighting a whole beat if another note has moved.
- **Only weights change,** so no row, pitch or syllable does. Where a division's parts have new lengths, its weights become the smallest whole numbers that give them, and other divisions keep theirs.
- **A dot is also refused** for a rest, a tie or something divided, if a tie or nothing follows in the bar, if the next note or rest would have no time left, or if a weight would be over 8. Any refusal gives its reason, changes nothing and adds no step to undo.
- **From the keyboard,** a dot is Ctrl+. in the note's row. Tab picks each row that it passes, so it reaches the Dot button with the bar's last row picked.

### Pulses, entries and breaths

- **A bar's pulse** is the fewest equal pulses on which every note begins and ends. The chart also gives the longest pulse that fits every bar. Over a million pulses is called too fine to count. For the song that's over all its bars together, so repeating the same music can make it too fine.
- **Two voices are enough** for a shared entry.
- **A breath** is a silence of all four voices that lasts at least a fifth of a second, exactly, at the song's tempo. The whole silence counts, across any bar lines, but those at the song's start and end aren't joined. A shorter silence is marked nowhere.
- ***Cues* lists a breath once,** where it begins, with its whole length. The chart marks it in every bar that it reaches, and *Teach this bar* in every figure, with the length that falls there. A sliver is drawn wide enough to see.

### Figures

A busy bar is cut into *figures*, which each have their own count. *Teach this bar* shows the one that's picked.

- **Cuts.** A bar is cut at each line between its steps, except one that's strictly inside a voice's whole beat when that voice begins or ends a note off the steps, in that beat or at its edges. A note is taken with its ties.
- **Counts.** A figure's count is the fewest equal pulses that fill it, with every beginning and end of a note inside it on a pulse. Over a million is too fine to count, and *Cues* then gives a place as "Step 3, 1/3 of the figure".
- **A bar stays one figure** if it has 8 pulses or fewer, or if cutting would give any figure a higher count than the bar's. A bar that's too fine to count is cut wherever it can be, even if a figure is still too fine.
- **Cross-rhythms.** A voice is *even* in a figure if it begins two or more notes there, the first at the figure's start and the rest at equal shares of its length. How long they're held doesn't matter, and a note that's held into the figure isn't one of them. The name lists the even voices' numbers of notes, once each and from the Leader down, as in "3 against 2". A number is only listed if it crosses another, which means that neither divides the other.
- **The chart** draws each bar to scale, with its steps and cuts, and rules and numbers each figure's pulses from 1. Past 36 in a figure it does so only for the shared entries, and gives the count. Numbers that would collide take turns on several lines. Above them, each figure is a band with its steps and its cross-rhythm, even in a bar of one figure.
- **Picking.** Going to another bar picks its first figure, and so does adding or deleting a bar, or opening a song. A pick is remembered by its first step, so after an edit it's the figure that holds that step, or else the last. It isn't saved, shared between tabs or undone.

### Playback

- **She can play the song, or loop a bar or a figure,** with any of the voices and a click on the pulse. Tenor and bass sound an octave below what's written. Stop stops at once.
- **Each bar begins exactly as the last ends,** and so does each time round a loop.
- **A change is heard no later than the first bar line that's over a second away,** or in a looped figure the first such time round. That includes muting, and picking another figure. A bar is handed to the speakers 0.9 s before it begins, and can't be changed after that. It then counts as sounding, so a bar that's added just before it isn't sung that time. If a change affects a note that's tied over a bar line, all the notes that are tied over it are sung afresh.
- **After a bar is added, repeated or deleted,** or that's undone or redone, the song goes on with what now follows the sounding bar, and the playhead stays with that bar. If the sounding bar is deleted, it finishes with no playhead, and the one that followed it comes next. After another tab's change, the song goes on with the bar that has the next number.
- **The page can be busy for about 0.8 s** at a stretch before the sound suffers, counting the time that it takes to hand a bar over. Any longer can put a pause at a bar line, as an edit of a song near every limit may, but no bar is skipped.
- **The sound comes first.** If the speakers start up to two seconds late, every bar is played in full and in time, and the song stops once it's all been heard. The playhead runs ahead by that much. If that's over 0.9 s, a change counts from the playhead's next bar line. A longer delay can cut bars short.
- **The wheel and the counts** follow the sounding figure while the song or a bar plays, and picking a figure of the sounding bar also goes to that bar. While a figure loops, they show the pick at once.
- **A looped figure** sings afresh a note that's held into it, and stops one that's held past it. If an edit or a move leaves a bar of one figure, it loops that whole bar, and its button stays until it's stopped.
- **The click** is on each figure's own pulses, however the song is played. If they're under 0.07 s apart or too fine to count, it's on that figure's steps.

### Saving and Undo

- **Songs are saved in the browser** as they change, and *Songs* downloads and opens them as files. A saved song that can't be read is left as it is, and the sample opens instead.
- ***Songs* lists each song** by its title, bars and key, and doesn't mark the one that's open. So two songs can look the same there, even when one is being deleted.
- **All tabs show the same song.** Opening a song in one opens it in the others.
- **All that's typed in one visit to a field is one step to undo,** or none if it leaves the song as it was.
- **Undo goes back 200 steps,** until the page is reloaded, another song is opened in any tab, or another tab makes a change.

### On paper and in a small window

- **Paper gets the whole of the view that's showing,** whether the page's Print button or the browser begins the print. So it gets every cue, though the screen draws only those in view. A song near every limit has some 18,000, which take 750 pages and about a minute to lay out.
- **Paper gives the key but not the tempo,** though its breaths are those of the song's tempo. It's always light, and only the screen follows the device's dark mode.
- **A voice whose notes may be too crowded to read,** on the screen or on A4 paper, is also written out above its bar.
- ***Cues* never scrolls sideways,** from 360 pixels up or on paper. Its seven columns share the width, and a word that's too long for its column is broken across lines. On a screen of 768 pixels or less, each cue is a card that's headed "Bar 1" and leaves out the voices that have nothing in it.
- **A wide bar scrolls by itself,** with its steps, counts and voices together, by its two buttons or a sideways wheel or swipe. It has no scroll bar. Below 896 pixels the bars are in one row, which scrolls as a whole, and the buttons go as far as their own bar's ends.
- **The picked note is brought into view sideways** whenever it's picked, even again, or its bar is edited. If it's wider than the chart, its start is shown. Picking within a bar doesn't move the page up or down.

## Stet's parts

The page uses the starter's look, icons, uploads, extra/data_table, extra/undo, and the dialog, menus, shortcuts, tabs, toasts and tooltips widgets. It leaves out these:

- **extra/tree_view** keeps the focus on the tree and uses typed letters to jump between rows. Here each row is a pair of fields to type in.
- **extra/sortable** orders flat lists, and dragging a part to another beat would shift that beat's notes.
- **extra/panes** keeps its panes in one arrangement and cuts them off on paper. The sheet has to stack on a phone and run over printed pages.
- **extra/zoomable** scales a fixed picture, but the chart wraps its bars to fit.
- **widgets/combobox** would take the arrow keys, which move between rows, to pick a name that's one or two letters long.

## How far the checks go

The limits are checked as the page runs, whenever a song is read or a line is edited. The proofs start from a song that has passed, and these are what they show of each file in site/src/music.

- **Time** (span, layout). Each part gets its weight's share of its parent's time, at every level. A voice's notes, rests and ties fill the bar with no gap or overlap, each once and in order, with its own pitch and syllable.
- **An edit inside a beat** (edits) leaves the other beats' notes, rests and ties where they're written. The two exceptions are the rest or tie that an outdented part replaces, and the rest that a dot shortens. Weighting, dotting, or indenting or outdenting within a beat keeps every note, in its order. The rest of what each edit does inside its beat is only tested, apart from a dot.
- **An edit of a whole beat** (edits). Adding, taking away, weighting or dotting one keeps the other beats' notes in order, and their weights too unless it's a dot. Swapping two moves no other, and nor does clearing one with Remove. Indenting one changes only it and the beat that it joins, and what's sung after them keeps its pitches and silences to the end of the song. No other edit is proved to leave later ties singing the same.
- **Any edit** (edits, song) leaves the other voices and bars alone, and the title, key and tempo. So does copying a line. Adding, deleting or resizing a bar changes no other, and resizing loses nothing that's been written. An edit is accepted if it makes sense where it's made and stays within the limits. That the others are refused is only tested, apart from a dot, and so is passing on the bar, voice and part that she chose.
- **A dot** (dotting) is made exactly when the rules above allow it, and gives just the times and weights that they say.
- **The score** (score, singing, entries, pulse). Each voice sounds just when, and at the pitch that, its notes and ties say. An entry lists just the voices that have a note written to begin at its time, and entries come in order, once each and on a count. The note that's looked up for a cue is the one that begins then. The bar's pulse and the song's are as the rules above say. That no held note is listed twice is only tested.
- **Breaths** (breaths). A moment is marked exactly when it's in a silence that's long enough, so no breath falls in a written note. Each such silence has one cue, where it begins and with its whole length, and there are no others. Passing on the song's tempo, and making each cue a row of the table, are only tested.
- **Figures** (figures) fill their bar exactly. Each has the smallest count that fits, or is too fine, and none counts higher than a bar that can be counted. A bar that's cut is cut just where the rule says. One of 8 pulses or fewer stays whole, and one that's too fine is cut wherever it can be. In figures that can be counted, two notes get the same figure and count exactly when they begin together. That no other bar is left whole without need is only tested, and so are naming a cross-rhythm and remembering the pick.
- **Playing** (performance). A muted voice is given nothing to sing in the next bar that's handed over, and a note that it's holding is marked to be cut off. A looped figure is given the length of its steps, and just what the unmuted voices sing in them. The rest is only tested, including seconds, pitches in a key, repeated notes, clicks and keeping track of what's held.
- **Nothing overflows,** and no index is out of range, in working out the score, the breaths, the pulses or the figures. The same goes for an edit, leaving aside its two counts of levels and sounds. That doesn't cover running out of memory or stack, the views' own sums or naming a cross-rhythm.

Beyond the proofs, drawn songs and edits are compared with plain models, which are kept apart from the code. The tests see all that's sent to the synthesizer, but none hears it, so its sound and its cutting off of a note are only run. Text is only known to fit in the fonts that the tests have.
