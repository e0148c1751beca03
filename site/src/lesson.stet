// How to teach the chosen bar, a figure at a time: what to count, and on which counts each voice
// sings.
import widgets/tabs
import ./music/figures { Figure, figures_of }
import ./music/fraction { BarTime, Fraction }
import ./music/score { Lane, ScoredBar }
import ./music/singing { Interval }
import ./pick
import ./player
import ./playhead
import ./wheel { Wheel }
import ./wording { cross_rhythm_label, figure_label, figure_noun, figure_title, steps_label }
import ./workspace

// The lesson follows whatever is sounding, unless that's a looped figure. The loop itself follows
// the pick, which is then shown without waiting to be heard.
live follows_music = player.mode != :one_figure

pub view Lesson() {
  live sounding: ScoredBar? = workspace.score.first_where(it => playhead.sounding_bar == it.index)
  live bar: ScoredBar = if @follows_music { @sounding else workspace.bar } else { workspace.bar }

  <BarLesson bar={@bar}/>
}

view BarLesson(bar: ScoredBar) {
  live figures = figures_of(bar)

  // Nothing is picked in a bar that's only shown because it's sounding.
  live picked: Figure? = if bar.index == workspace.cursor.bar { pick.figure } else { none }
  live sounding: Figure? = playhead.figure_in(bar.index, @figures)
  live taught: Figure = if @follows_music { @sounding else pick.figure } else { pick.figure }

  if @figures.size == 1 {
    <FigureLesson bar={bar} figure={@taught} is_sounding={@sounding == @taught}/>
    return
  }

  <tabs.Tabs
    id="figures"
    class="figures"
    aria-label="Figure"
    items={@figures.map(figure => some(figure))}
    selected={@picked}
    on.select={if value is some(figure) { pick.choose(bar.index, figure) }}
  >
    view label(item) {
      figure = item else return
      <FigureChoice bar={bar} figure={figure} is_sounding={@sounding == figure}/>
    }
  </tabs.Tabs>
  <tabs.Panel id="figures" class="taught">
    <FigureLesson bar={bar} figure={@taught} is_sounding={@sounding == @taught}/>
  </tabs.Panel>
}

view FigureChoice(bar: ScoredBar, figure: Figure, is_sounding: Bool) {
  <span class="choice" class.sounding={is_sounding}>
    <b>{figure_label(figure)}</b>
    <small>
      if figure.pulses is some(pulses) { " count {pulses}" } else { " too fine to count" }
    </small>
    if cross_rhythm_label(figure, bar.lanes) is some(name) { <small>" {name}"</small> }
  </span>
}

view FigureLesson(bar: ScoredBar, figure: Figure, is_sounding: Bool) {
  live breaths =
    workspace.breaths_by_bar[bar.index].filter_map(breath => figure.clip(breath.interval))

  <div class="lesson">
    <Wheel bar={bar} figure={figure} breaths={@breaths} is_sounding={is_sounding}/>
    <div>
      <h3>
        {figure_title(bar.index, figure)}
        if cross_rhythm_label(figure, bar.lanes) is some(name) { ": {name}" }
      </h3>
      if bar.lanes.all(lane => lane.tones.is_empty()) {
        <p class="advice">"Nobody sings in this bar yet. Give a beat a note in the outline."</p>
      } else if figure.pulses is some(pulses) {
        <Counting bar={bar} figure={figure} breaths={@breaths} pulses={pulses}/>
      } else {
        <p class="advice">"These rhythms only share a pulse that’s too fine to count."</p>
      }
    </div>
  </div>
}

view Counting(bar: ScoredBar, figure: Figure, breaths: [Interval], pulses: Int) {
  live entries = figure.entries(bar)

  <p class="advice">
    "Count to "
    <b>"{pulses}"</b>
    ". Each pulse lasts {steps_label(Fraction(figure.steps(), pulses))}."
  </p>
  <dl>
    for lane in bar.lanes {
      <VoiceCounts bar={bar.index} figure={figure} lane={lane}/>
    }
    <div class="together">
      <dt>"Together"</dt>
      <dd>
        if @entries.is_empty() { "never in this {figure_noun(figure)}" }
        for i, entry in @entries key i {
          <CountChip
            bar={bar.index}
            figure={figure}
            time={entry.time}
            label="{entry.voices.size} voices"
          />
        }
      </dd>
    </div>
    <div class="breathe">
      <dt>"Breathe"</dt>
      <dd>
        if breaths.is_empty() { "no shared gap in this {figure_noun(figure)} is long enough" }
        for i, breath in breaths key i {
          <CountChip
            bar={bar.index}
            figure={figure}
            time={breath.from}
            label="for {figure.share_of(breath).times(pulses).label()}"
          />
        }
      </dd>
    </div>
  </dl>
}

view VoiceCounts(bar: Int, figure: Figure, lane: Lane) {
  live onsets = figure.onsets(lane)

  <div class="voice-{lane.voice.name}">
    <dt>{lane.voice.label}</dt>
    <dd>
      if @onsets.is_empty() {
        if figure.tones(lane).is_empty() { "rests" } else { "holds its note" }
      }
      for i, onset in @onsets key i {
        label = if onset.note.syllable.is_blank() {
          onset.note.pitch.label()
        } else {
          onset.note.syllable
        }
        <CountChip bar={bar} figure={figure} time={onset.time} label={label}/>
      }
    </dd>
  </div>
}

view CountChip(bar: Int, figure: Figure, time: BarTime, label: Str) {
  live is_ahead = playhead.sounding_bar == bar and playhead.progress <= time.to_float()

  number = figure.pulse_at(time) else return

  <span class="on-count" class.ahead={@is_ahead}><b>"{number}"</b> " {label}"</span>
}
