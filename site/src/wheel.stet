// A figure drawn as a clock face, with a ring for each voice. Time runs clockwise from the top.
import math { tau }
import ./music/figures { Figure }
import ./music/fraction { Fraction }
import ./music/score { Lane, ScoredBar }
import ./music/singing { Interval }
import ./music/song { Voice }
import ./playhead
import ./ruler { numbered_times, percent }
import ./wording { figure_title }

const rim = 104.0
const number_radius = 114.0
const first_sliver = Sector { from: Fraction(0, 100), length: Fraction(1, 100) }
const last_sliver = Sector { from: Fraction(99, 100), length: Fraction(1, 100) }

table ring_radius(voice: Voice) -> F64 {
  :leader => 92.0
  :alto   => 74.0
  :tenor  => 56.0
  :bass   => 38.0
}

fn point(share: Fraction, radius: F64) -> (F64, F64) {
  angle = share.to_float() * tau
  (radius * angle.sin(), -radius * angle.cos())
}

// Both are shares of a whole turn.
data Sector { from: Fraction, length: Fraction }

fn sector_of(figure: Figure, interval: Interval) -> Sector {
  Sector { from: figure.share_at(interval.from), length: figure.share_of(interval) }
}

// A breath may reach only just over a bar line or a cut.
fn wide_enough_to_see(figure: Figure, breath: Interval) -> Sector {
  sector = sector_of(figure, breath)
  if sector.length.to_float() >= first_sliver.length.to_float() { return sector }
  if breath.from.equals(figure.span.start()) { return first_sliver }
  if breath.to.equals(figure.span.end()) { last_sliver } else { sector }
}

pub view Wheel(bar: ScoredBar, figure: Figure, breaths: [Interval], is_sounding: Bool) {
  <svg
    class="wheel"
    viewBox="-124 -124 248 248"
    role="img"
    aria-label="{figure_title(bar.index, figure)} as a wheel"
  >
    for i, breath in breaths key i {
      <g class="air">
        <Arc sector={wide_enough_to_see(figure, breath)} radius={rim / 2.0} width={rim}/>
      </g>
    }
    for i, time in numbered_times(bar, figure) key i {
      number = figure.pulse_at(time) else continue
      (x, y) = point(figure.share_at(time), number_radius)
      <g class="tick"><Spoke share={figure.share_at(time)}/></g>
      <text class="pulse" x={x} y={y}>"{number}"</text>
    }
    for i, entry in figure.entries(bar) key i {
      <g class="meeting" class.everyone={entry.voices.size == Voice.all.size}>
        <Spoke share={figure.share_at(entry.time)}/>
      </g>
    }
    for lane in bar.lanes { <Ring figure={figure} lane={lane}/> }
    if is_sounding { <Hand figure={figure}/> }
    <circle class="hub" r="3"/>
  </svg>
}

view Ring(figure: Figure, lane: Lane) {
  radius = ring_radius(lane.voice)

  <g class="voice-{lane.voice.name}">
    <circle class="ring" r={radius}/>
    for i, tone in figure.tones(lane) key i {
      <g class="held">
        <Arc sector={sector_of(figure, tone.interval)} radius={radius} width={10.0}/>
      </g>
    }
    for i, onset in figure.onsets(lane) key i {
      (x, y) = point(figure.share_at(onset.time), radius)
      <circle class="onset" cx={x} cy={y} r="8"/>
      <text class="name" x={x} y={y}>{onset.note.pitch.label()}</text>
    }
  </g>
}

view Spoke(share: Fraction) {
  (x, y) = point(share, rim)

  <line x2={x} y2={y}/>
}

// An arc is one dash of a circle's outline, which also works for a whole turn.
view Arc(sector: Sector, radius: F64, width: F64) {
  <circle
    r={radius}
    fill="none"
    pathLength="100"
    stroke-width={width}
    stroke-dasharray="{percent(sector.length)} 100"
    transform="rotate({sector.from.to_float() * 360.0 - 90.0})"
  />
}

view Hand(figure: Figure) {
  live turn = (playhead.progress - figure.span.start().to_float()) / figure.span.length().to_float()

  <line class="hand" y2={-rim} transform="rotate({@turn * 360.0})"/>
}
