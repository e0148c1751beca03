// The rehearsal chart, in which every voice of a bar is drawn against the same time.
import icons { Icon }
import ./music/entries { Entry }
import ./music/figures { Figure, figures_of }
import ./music/layout { Cell }
import ./music/score { Lane, ScoredBar, common_pulse }
import ./music/singing { Interval }
import ./music/song { Voice }
import ./playhead
import ./ruler { is_numbered_in_full, numbered_times, numerals_of, percent }
import ./scrolling
import ./widths { lines_for, paper_width, widest_bar, width_needed, width_to_read }
import ./wording {
  cross_rhythm_label, division_label, figure_label, place_label, pulses_label, sound_label,
  steps_label,
}
import ./workspace { Cursor }

pub view Chart() {
  live bar_to_show = playhead.sounding_bar else workspace.cursor.bar

  // This comes first, so that on a phone the chart opens at the sounding bar.
  task keep_note_in_view {
    restart on workspace.times_shown, workspace.cursor, workspace.bar

    await next_draw()
    scrolling.show_picked()
  }

  task keep_bar_in_view {
    restart on @bar_to_show

    await next_draw()
    Window.scroll_into_view("bar-{@bar_to_show + 1}")
  }

  <div id="chart" class="chart">
    <div class="bars">
      <div class="margin"><Names/></div>
      for bar in workspace.score {
        <ChartBar bar={bar} breaths={workspace.breaths_by_bar[bar.index].map(it => it.interval)}/>
      }
    </div>
  </div>
  <ul class="legend">
    <li><span class="swatch run"></span>"A figure and its steps"</li>
    <li><span class="swatch some"></span>"Enter together"</li>
    <li><span class="swatch all"></span>"All four enter"</li>
    <li><span class="swatch air"></span>"Everyone can breathe"</li>
    <li class="common-pulse">
      "Pulse for the whole song: "
      <b>{common_pulse(workspace.score).map(steps_label) else "too fine to count"}</b>
    </li>
  </ul>
}

view ChartBar(bar: ScoredBar, breaths: [Interval]) {
  live figures = figures_of(bar)
  live width = width_needed(bar, @figures)

  <section
    id="bar-{bar.index + 1}"
    class="bar"
    class.current={workspace.cursor.bar == bar.index}
    aria-label="Bar {bar.index + 1}"
    style.flex-grow={bar.steps}
    style.--width-needed="{@width}rem"
  >
    <Names/>
    <header>
      <b>"Bar {bar.index + 1}"</b>
      <span class="pulses">{pulses_label(bar.pulses)}</span>
    </header>
    for lane in bar.lanes { <WrittenOut lane={lane}/> }
    <ScrollHint bar={bar.index}/>
    <div id="pane-{bar.index + 1}" class="pane">
      <div class="figures">
        for figure in @figures key figure.span.from { <FigureBand bar={bar} figure={figure}/> }
      </div>
      <Count bar={bar} figures={@figures} width={@width}/>
      <div class="staff">
        <Backdrop bar={bar} figures={@figures} breaths={breaths}/>
        for lane in bar.lanes { <ChartLane bar={bar.index} lane={lane}/> }
        for i, entry in bar.entries key i { <EntryMark entry={entry}/> }
        if playhead.sounding_bar == bar.index { <Playhead/> }
      </div>
    </div>
  </section>
}

// This goes below any voices that are written out, so it shows on the same screen as the notes.
view ScrollHint(bar: Int) {
  <div class="scroll-hint">
    <div>
      <button
        class="plain"
        aria-label="Scroll bar {bar + 1} left"
        on.click={scrolling.scroll_bar(bar, :left)}
      >
        <Icon name={icons.chevron_left}/>
      </button>
      <button
        class="plain more"
        aria-label="Scroll bar {bar + 1} right"
        on.click={scrolling.scroll_bar(bar, :right)}
      >
        <Icon name={icons.chevron_right}/>
      </button>
    </div>
  </div>
}

view Names() {
  <div class="names" aria-hidden="true">
    <span class="count-name">"Count"</span>
    for voice in Voice.all { <span class="voice-{voice.name}">{voice.label}</span> }
  </div>
}

// A bar can only be so wide, so a voice whose notes may then be cut off is also given in full.
view WrittenOut(lane: Lane) {
  live width = width_to_read(lane)

  if @width <= paper_width { return }
  <p class="written-out voice-{lane.voice.name}" class.fits-screen={@width <= widest_bar}>
    "{lane.voice.label}: {lane.cells.map(cell => sound_label(cell.sound)).join(" / ")}"
  </p>
}

view FigureBand(bar: ScoredBar, figure: Figure) {
  <div
    class="figure"
    role="group"
    aria-label={figure_label(figure)}
    style.width="{percent(figure.span.length())}%"
  >
    <div class="steps">
      for step in figure.span.from..figure.span.to { <span class="step"><b>"{step + 1}"</b></span> }
    </div>
    if cross_rhythm_label(figure, bar.lanes) is some(name) { <p class="cross-rhythm">{name}</p> }

    // Where the numbers don't give the count, it's said here, as a whole bar's is in its header.
    if not figure.is_whole_bar() and not is_numbered_in_full(figure) {
      <p class="figure-pulses">{pulses_label(figure.pulses)}</p>
    }
  </div>
}

view Count(bar: ScoredBar, figures: [Figure], width: F64) {
  live numerals = figures.flat_map(figure => numerals_of(bar, figure))
  live lines = lines_for(@numerals, width)
  live paper_lines = lines_for(@numerals, min(width, paper_width))

  <div
    class="count"
    aria-hidden="true"
    style.--top-line={@lines.max() else 0}
    style.--top-paper-line={@paper_lines.max() else 0}
  >
    for i, numeral in @numerals key i {
      <span
        class.shared={bar.entries.any(entry => entry.time.equals(numeral.time))}
        style.left="{percent(numeral.time)}%"
        style.--line={@lines[i]}
        style.--paper-line={@paper_lines[i]}
      >
        {numeral.text}
      </span>
    }
  </div>
}

view Backdrop(bar: ScoredBar, figures: [Figure], breaths: [Interval]) {
  for i, time in figures.flat_map(figure => numbered_times(bar, figure)) key i {
    <span class="rule" style.left="{percent(time)}%"></span>
  }
  for i, breath in breaths key i {
    <span
      class="breath"
      role="img"
      aria-label="Breath for {steps_label(breath.length().times(bar.steps))}"
      style.--from="{percent(breath.from)}%"
      style.width="{percent(breath.length())}%"
    ></span>
  }
  for figure in figures[1..] key figure.span.from {
    <span class="cut" style.left="{percent(figure.span.start())}%"></span>
  }
}

view ChartLane(bar: Int, lane: Lane) {
  <div class="lane voice-{lane.voice.name}">
    for i, tone in lane.tones key i {
      <span
        class="tone"
        class.held-over={tone.is_held_over}
        style.left="{percent(tone.interval.from)}%"
        style.width="{percent(tone.interval.length())}%"
      ></span>
    }
    for i, group in lane.groups key i {
      // Brackets for the deeper levels would crowd out the words.
      if group.path.size > 1 { continue }
      <span
        class="bracket"
        aria-hidden="true"
        style.left="{percent(group.span.start())}%"
        style.width="{percent(group.span.length())}%"
      >
        {division_label(group.weights)}
      </span>
    }
    for i, cell in lane.cells key i {
      <ChartCell place={Cursor { bar, voice: lane.voice, path: cell.path }} cell={cell}/>
    }
  </div>
}

view ChartCell(place: Cursor, cell: Cell) {
  <button
    class="plain cell"
    class.selected={workspace.cursor.holds(place)}
    aria-label="{place.voice.label}, bar {place.bar + 1}, {place_label(cell.path)}: {sound_label(cell.sound)}"
    style.left="{percent(cell.span.start())}%"
    style.width="{percent(cell.span.length())}%"
    on.click={workspace.select(place)}
  >
    match cell.sound {
      :note(note) => {
        <b>{note.pitch.label()}</b>
        <span class="syllable">{note.syllable}</span>
      }
      :tie => <b>"–"</b>
      :rest => <span class="rest">"·"</span>
    }
  </button>
}

// A line joins the voices that enter together, and has a dot on each of them.
view EntryMark(entry: Entry) {
  <div
    class="entry"
    class.everyone={entry.voices.size == Voice.all.size}
    role="img"
    aria-label="Together: {entry.voices.map(voice => voice.label).join(", ")}"
    style.left="{percent(entry.time)}%"
  >
    for voice in Voice.all { <span class.dot={entry.voices.has(voice)}></span> }
  </div>
}

view Playhead() {
  <span class="playhead" style.left="{playhead.progress * 100.0}%"></span>
}
