// A bar drawn as a clock face, with a ring for each voice. Time runs clockwise from the top.
import math { tau }
import ./chart { numbered_times, percent }
import ./music/figures { Figure }
import ./music/fraction { Fraction }
import ./music/score { Lane, ScoredBar }
import ./music/singing { Interval }
import ./music/song { Voice }
import ./music/span { Span }
import ./player

const rim = 104.0
const number_radius = 114.0
const first_sliver = Interval { from: Fraction(0, 100), to: Fraction(1, 100) }
const last_sliver = Interval { from: Fraction(99, 100), to: Fraction(100, 100) }

table ring_radius(voice: Voice) -> F64 {
  :leader => 92.0
  :alto   => 74.0
  :tenor  => 56.0
  :bass   => 38.0
}

fn point(time: Fraction, radius: F64) -> (F64, F64) {
  angle = time.to_float() * tau
  (radius * angle.sin(), -radius * angle.cos())
}

// A breath may reach only just over a bar line.
fn wide_enough_to_see(breath: Interval) -> Interval {
  if breath.from.equals(first_sliver.from) and breath.to.is_before(first_sliver.to) {
    return first_sliver
  }

  if breath.to.equals(last_sliver.to) and last_sliver.from.is_before(breath.from) {
    return last_sliver
  }

  breath
}

pub view Wheel(bar: ScoredBar, breaths: [Interval]) {
  <svg
    class="wheel"
    viewBox="-124 -124 248 248"
    role="img"
    aria-label="Bar {bar.index + 1} as a wheel"
  >
    for i, breath in breaths key i {
      <g class="air"><Arc interval={wide_enough_to_see(breath)} radius={rim / 2.0} width={rim}/></g>
    }
    whole = Figure { span: Span { from: 0, to: bar.steps, ticks: bar.steps }, pulses: bar.pulses }
    for i, time in numbered_times(bar, whole) key i {
      number = bar.pulse_at(time) else continue
      (x, y) = point(time, number_radius)
      <g class="tick"><Spoke time={time}/></g>
      <text class="pulse" x={x} y={y}>"{number}"</text>
    }
    for i, entry in bar.entries key i {
      <g class="meeting" class.everyone={entry.voices.size == Voice.all.size}>
        <Spoke time={entry.time}/>
      </g>
    }
    for lane in bar.lanes { <Ring lane={lane}/> }
    if player.sounding_bar == bar.index { <Hand/> }
    <circle class="hub" r="3"/>
  </svg>
}

view Ring(lane: Lane) {
  radius = ring_radius(lane.voice)

  <g class="voice-{lane.voice.name}">
    <circle class="ring" r={radius}/>
    for i, tone in lane.tones key i {
      <g class="held"><Arc interval={tone.interval} radius={radius} width={10.0}/></g>
    }
    for i, onset in lane.onsets() key i {
      (x, y) = point(onset.time, radius)
      <circle class="onset" cx={x} cy={y} r="8"/>
      <text class="name" x={x} y={y}>{onset.note.pitch.label()}</text>
    }
  </g>
}

view Spoke(time: Fraction) {
  (x, y) = point(time, rim)

  <line x2={x} y2={y}/>
}

// An arc is one dash of a circle's outline, which also works for a whole turn.
view Arc(interval: Interval, radius: F64, width: F64) {
  <circle
    r={radius}
    fill="none"
    pathLength="100"
    stroke-width={width}
    stroke-dasharray="{percent(interval.length())} 100"
    transform="rotate({interval.from.to_float() * 360.0 - 90.0})"
  />
}

view Hand() {
  <line class="hand" y2={-rim} transform="rotate({player.progress * 360.0})"/>
}
