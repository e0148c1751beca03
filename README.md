# Rhythms Within Rhythms

A page for a choir's composer. She outlines each voice as bars, beats and weighted parts, in tonic sol-fa. The page lines the four voices up exactly, finds the pulse to count them in, and marks where they enter together and where everyone can breathe.

It's written in Stet, whose pages are experimental, and has only been tried in Chromium. It has no server.

    stet run --watch    # serves the page, and needs Node 22.15 or later
    stet test           # runs the tests, some of them in Chromium
    stet prove          # proves the claims
    stet release        # writes the site to site/dist

## Using it

- **Write.** Pick a note on the chart, and its bar opens in the outline. Type a note (`d r m f s l t`, `fe`, `s,` or `d'`) and a syllable, or use the keypad. A dash is a tie, and an empty note is a rest.
- **Divide.** A bar lasts a number of *steps*, and each voice cuts it into its own beats, so the leader can have three where the basses have two. Split a beat into parts, give a part more weight, or indent a note to squeeze it into the one before.
- **Teach.** *Rehearsal chart* draws each bar to scale. *Teach this bar* shows a bar as a wheel, with the counts on which each voice sings. *Cues* lists the syllables that fall together, and the breaths.
- **Listen.** Play the song or loop a bar, with any of the voices and a click on the pulse. A change is heard from the next bar line.
- **Keep.** Songs are saved in the browser as they change. *Songs* downloads and opens them as files. *Help* lists the keys.

## Where the brief was silent

- The "smallest common pulse" is the fewest equal pulses in a bar on which every note begins and ends. The chart also gives the longest pulse that fits every bar. Over a million pulses is called too fine to count.
- Two voices are enough for a shared entry, and a tie isn't an entry. A breath is a time when all four are silent, however short. One that crosses a bar line is shown in each bar.
- A tie holds whatever came before it, across beats and bars, and is silent after a rest. So an edit can change how long a note from another beat is held, but never when it begins.
- Adding, removing, moving or weighting a *whole beat* divides that voice's bar afresh. That isn't an edit inside a beat, and it does move the bar's other beats.
- An indented beat leaves a rest behind. A part can leave its beat only from the end, into a rest that follows, since anything else would shift other notes.
- Tenor and bass sound an octave below what's written.
- The limits are 100 bars, 12 steps to a bar, 12 parts to a division, weights up to 8, four levels, and 96 notes, rests and ties in one voice's bar.

## What's proved

The rules are in site/src/music, which has no vars or views.

- **The parts of a beat add up to it exactly.** Each part gets its weight's share of its parent's time, at every level, and a voice's notes, rests and ties fill the bar with no gap or overlap (span.stet, layout.stet).
- **Editing inside one beat never shifts a note outside it.** The other beats of the line keep their contents and their times, except that an outdented part replaces the rest after its beat. Indenting a whole beat changes only it and the beat that it joins (edits.stet). That each edit does what it should inside the beat, and is stored in the right bar and voice, is only tested.
- **Voices enter together only at exactly equal times.** An entry lists just the voices that begin a note at its time, and no such meeting is missed (entries.stet). That entries come in order, once each, is only tested.
- **The breaths are exactly the times outside every sung stretch** (breaths.stet). Finding those stretches, by following ties, is only tested.
- **A bar's pulse falls on every time that it's given, and no smaller count does** (pulse.stet). Giving it the starts and ends of the notes is only tested, and so is the whole song's pulse.

The proofs are about calls that return. An overflow would stop the calculation and not give a wrong time, and that the limits rule one out is only tested.

## What's only tested

- Whole scores are compared with a plain model that writes the voices out on a grid.
- Page tests read back the chart, the outline, the lesson and the cues. They also cover undo, saving, files, two tabs, a phone's width and random use.
- The pitches and times to play are tested, and so is the playhead. No test hears the synthesizer or checks muting, and the print styles have only been looked at on a screen.

## Stet's parts

The page uses the starter's look, icons, uploads, extra/data_table, extra/undo, and the dialog, menus, shortcuts, tabs, toasts and tooltips widgets. It leaves out these:

- **extra/tree_view** keeps the focus on the tree and uses typed letters to jump between rows. Here each row is a pair of fields to type in.
- **extra/sortable** orders flat lists, and dragging a part to another beat would shift that beat's notes.
- **extra/panes** keeps its panes in one arrangement and cuts them off on paper. The sheet has to stack on a phone and run over printed pages.
- **extra/zoomable** scales a fixed picture, but the chart wraps its bars to fit.
- **widgets/combobox** would take the arrow keys, which move between rows, to pick a name that's one or two letters long.
