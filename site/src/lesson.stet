// How to teach the chosen bar: what to count, and on which counts each voice sings.
import ./music/fraction { Fraction }
import ./music/score { Lane, ScoredBar }
import ./music/singing { Interval }
import ./player
import ./wheel { Wheel }
import ./wording { steps_label }
import ./workspace

pub view Lesson() {
  live bar: ScoredBar =
    workspace.score.first_where(it => player.sounding_bar == it.index) else workspace.bar
  live breaths = workspace.breaths_by_bar[@bar.index].map(breath => breath.interval)
  live counts = @bar.cross_rhythm().map(count => "{count}")

  <div class="lesson">
    <Wheel bar={@bar} breaths={@breaths}/>
    <div>
      <h3>
        "Bar {@bar.index + 1}"
        if not @counts.is_empty() { ": {@counts.join(" against ")}" }
      </h3>
      if @bar.lanes.all(lane => lane.tones.is_empty()) {
        <p class="advice">"Nobody sings in this bar yet. Give a beat a note in the outline."</p>
      } else if @bar.pulses is some(pulses) {
        <Counting bar={@bar} breaths={@breaths} pulses={pulses}/>
      } else {
        <p class="advice">"These rhythms only share a pulse that’s too fine to count."</p>
      }
    </div>
  </div>
}

view Counting(bar: ScoredBar, breaths: [Interval], pulses: Int) {
  <p class="advice">
    "Count to " <b>"{pulses}"</b> ". Each pulse lasts {steps_label(Fraction(bar.steps, pulses))}."
  </p>
  <dl>
    for lane in bar.lanes { <VoiceCounts bar={bar} lane={lane}/> }
    <div class="together">
      <dt>"Together"</dt>
      <dd>
        if bar.entries.is_empty() { "never in this bar" }
        for i, entry in bar.entries key i {
          <CountChip bar={bar} time={entry.time} label="{entry.voices.size} voices"/>
        }
      </dd>
    </div>
    <div class="breathe">
      <dt>"Breathe"</dt>
      <dd>
        if breaths.is_empty() { "no shared gap in this bar is long enough" }
        for i, breath in breaths key i {
          <CountChip
            bar={bar}
            time={breath.from}
            label="for {breath.length().times(pulses).label()}"
          />
        }
      </dd>
    </div>
  </dl>
}

view VoiceCounts(bar: ScoredBar, lane: Lane) {
  <div class="voice-{lane.voice.name}">
    <dt>{lane.voice.label}</dt>
    <dd>
      if lane.onsets().is_empty() {
        if lane.tones.is_empty() { "rests" } else { "holds its note" }
      }
      for i, onset in lane.onsets() key i {
        label = if onset.note.syllable.is_blank() {
          onset.note.pitch.label()
        } else {
          onset.note.syllable
        }
        <CountChip bar={bar} time={onset.time} label={label}/>
      }
    </dd>
  </div>
}

view CountChip(bar: ScoredBar, time: Fraction, label: Str) {
  live is_ahead = player.sounding_bar == bar.index and player.progress <= time.to_float()

  number = bar.pulse_at(time) else return

  <span class="on-count" class.ahead={@is_ahead}><b>"{number}"</b> " {label}"</span>
}
