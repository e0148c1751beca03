// Checks songs of full depth and weight against a plain model. No grid is fine enough for those, so
// this one lists each voice's notes on a timeline, in fractions of its own.
import ./breaths { breaths_in }
import ./drawn { draw_in_step, draw_solo, draw_song }
import ./edits { Edit, LocalEdit, apply_to_song }
import ./entries { note_at }
import ./figures { figures_of }
import ./fraction { Fraction }
import ./layout { cells_of }
import ./part { Line, Note, Part, Sound, Weight }
import ./performance { notes_to_sing, round_of }
import ./score { common_pulse, score_of }
import ./shifts { shifts_other_notes }
import ./shorthand { read_line }
import ./song { Song, Voice }

// It's always in lowest terms, so `==` compares two.
data Ratio { over: i128, under: i128 }

fn gcd(a: i128, b: i128) -> i128 {
  if b == 0 { a } else { gcd(b, a % b) }
}

fn ratio(over: i128, under: i128) -> Ratio {
  Ratio { over: over / gcd(over, under), under: under / gcd(over, under) }
}

fn Ratio.plus(self, other: Ratio) -> Ratio {
  ratio(@over * other.under + other.over * @under, @under * other.under)
}

fn Ratio.is_below(self, other: Ratio) -> Bool { @over * other.under < other.over * @under }

// On the timeline each bar lasts 1, so 5/2 is halfway through the third.
fn on_timeline(bar: Int, time: Fraction) -> Ratio {
  ratio(time.top, time.bottom).plus(ratio(bar, 1))
}

data Written { from: Ratio, to: Ratio, sound: Sound }
data Sung { from: Ratio, to: Ratio, note: Note }

fn write_out(edit written: List<Written>, parts: [Part], start: Ratio, length: Ratio) {
  var from = start
  for part in parts {
    share = ratio(length.over * Int(part.weight), length.under * parts.sum(it => Int(it.weight)))
    match part.body {
      :single(sound) => written.push(Written { from, to: from.plus(share), sound })
      :group(inner) => write_out(edit written, inner, from, share)
    }

    from = from.plus(share)
  }
}

fn sung_by(song: Song, voice: Int) -> List<Sung> {
  var written = List<Written>(), notes = List<Sung>()
  for index, bar in song.bars {
    write_out(edit written, bar.lines[voice].beats, ratio(index, 1), ratio(1, 1))
  }

  for at, first in written {
    :note(note) = first.sound else continue
    var last = at
    while written.get(last + 1)?.sound == :tie { last += 1 }
    notes.push(Sung { from: first.from, to: written[last].to, note })
  }

  notes
}

// Every moment of a bar at which a note begins or ends, in order, and both of its bar lines.
fn moments_in(bar: Int, notes: [Sung]) -> List<Ratio> {
  (start, end) = (ratio(bar, 1), ratio(bar + 1, 1))
  var moments: List<Ratio> = [start, end]
  for moment in notes.flat_map(sung => [sung.from, sung.to]) {
    if start.is_below(moment) and moment.is_below(end) and not moments.has(moment) {
      moments.push(moment)
    }
  }

  moments.sort_with((a, b) => a.is_below(b))
  moments
}

// The lowest common denominator, unless it's over a million.
fn count_for(moments: [Ratio]) -> Int? {
  var count: i128 = 1
  for moment in moments {
    count = count * moment.under / gcd(count, moment.under)
    if count > 1_000_000 { return none }
  }

  Int(count)
}

// How many steps have gone by at a moment on the timeline.
fn steps_until(song: Song, moment: Ratio) -> Ratio {
  bar = min(Int(moment.over / moment.under), song.bars.size - 1)
  within = ratio((moment.over - bar * moment.under) * Int(song.bars[bar].steps), moment.under)
  within.plus(ratio(song.bars[..bar].sum(it => Int(it.steps)), 1))
}

fn seconds_until(song: Song, moment: Ratio) -> F64 {
  steps = steps_until(song, moment)
  F64(Int(steps.over)) / F64(Int(steps.under)) * 60.0 / F64(song.tempo)
}

test "the entries, their notes and the gaps match the timeline's" (seed: u64) {
  song = draw_song(seed)
  voices = List.filled_by(4, voice => sung_by(song, voice))
  everyone = voices.flat_map(notes => notes)
  for index, bar in score_of(song.bars) {
    moments = moments_in(index, everyone)
    var meetings = List<(Ratio, List<Note?>)>(), silences = List<(Ratio, Ratio)>()
    for at, moment in moments[..moments.size - 1] {
      begun = voices.map(notes => notes.first_where(sung => sung.from == moment)?.note)
      if begun.count(note => note is not none) >= 2 { meetings.push((moment, begun)) }
      if not everyone.any(sung => not moment.is_below(sung.from) and moment.is_below(sung.to)) {
        silences.push((moment, moments[at + 1]))
      }
    }

    expect bar.entries.map(entry => on_timeline(index, entry.time)) == meetings.map(it => it.0)
    for at, entry in bar.entries {
      begun = meetings[at].1
      expect entry.voices == Voice.all.filter(voice => begun[Int(voice)] is not none)
      expect bar.lanes.map(lane => note_at(lane.cells, entry.time)?.sound)
        == begun.map(found => found.map(note => Sound.note(note)))
    }

    expect bar.gaps.map(it => (on_timeline(index, it.from), on_timeline(index, it.to))) == silences
  }
}

// Each silence, as the pieces that the bar lines cut it into.
fn silences_in(song: Song) -> List<List<(Ratio, Ratio)>> {
  everyone = List.filled_by(4, voice => sung_by(song, voice)).flat_map(notes => notes)
  var runs: List<List<(Ratio, Ratio)>> = [[]]
  for index in 0..song.bars.size {
    moments = moments_in(index, everyone)
    for at, moment in moments[..moments.size - 1] {
      if everyone.any(sung => not moment.is_below(sung.from) and moment.is_below(sung.to)) {
        runs.push([])
      } else {
        runs[runs.size - 1].push((moment, moments[at + 1]))
      }
    }
  }

  runs.filter(pieces => not pieces.is_empty())
}

test "the breaths are the timeline's silences of a fifth of a second, and each begins once" (
  seed: u64,
) {
  song = each(draw_solo(seed), draw_song(seed))
  var marks = List<(Ratio, Ratio)>(), cues = List<(Ratio, Ratio)>()
  for pieces in silences_in(song) {
    (from, to) = (steps_until(song, pieces[0].0), steps_until(song, pieces[pieces.size - 1].1))
    steps = ratio(to.over * from.under - from.over * to.under, to.under * from.under)
    if ratio(steps.over * 60, steps.under * Int(song.tempo)).is_below(ratio(1, 5)) { continue }
    marks.extend(pieces)
    cues.push((pieces[0].0, steps))
  }

  scored = score_of(song.bars)
  found =
    scored.flat_map(bar => breaths_in(scored, bar.index, song.tempo).map(it => (bar.index, it)))
  expect marks == found.map(
    ((bar, it)) => (on_timeline(bar, it.interval.from), on_timeline(bar, it.interval.to))
  )
  expect cues == found.filter(((_, it)) => it.begins_here).map(((bar, it)) => {
    (on_timeline(bar, it.interval.from), ratio(it.whole_steps.top, it.whole_steps.bottom))
  })
}

test "each bar's pulse and the whole song's match the timeline's" (seed: u64) {
  song = draw_song(seed)
  everyone = List.filled_by(4, voice => sung_by(song, voice)).flat_map(notes => notes)
  moments = List.filled_by(song.bars.size, index => moments_in(index, everyone))
  scored = score_of(song.bars)
  expect scored.map(bar => bar.pulses.map(count => Int(count))) == moments.map(count_for)

  steps = song.bars.sum(bar => Int(bar.steps))
  shares_of_song = moments.flat_map(it => it).map(moment => {
    elapsed = steps_until(song, moment)
    ratio(elapsed.over, elapsed.under * steps)
  })

  expect common_pulse(scored).map(pulse => ratio(pulse.top, pulse.bottom))
    == count_for(shares_of_song).map(count => ratio(steps, count))
}

fn Ratio.minus(self, other: Ratio) -> Ratio { @plus(ratio(-other.over, other.under)) }

// A run of steps, with its place on the timeline.
data Run { first: Int, steps: Int, from: Ratio, to: Ratio }

fn run_of(song: Song, bar: Int, first: Int, end: Int) -> Run {
  at = [first, end].map(step => on_timeline(bar, Fraction(step, song.bars[bar].steps)))
  Run { first, steps: end - first, from: at[0], to: at[1] }
}

fn Run.has(self, moment: Ratio) -> Bool { not moment.is_below(@from) and moment.is_below(@to) }

fn Run.share(self, moment: Ratio) -> Ratio {
  (gone, all) = (moment.minus(@from), @to.minus(@from))
  ratio(gone.over * all.under, gone.under * all.over)
}

fn Run.count(self, song: Song) -> Int? {
  everyone = List.filled_by(4, voice => sung_by(song, voice)).flat_map(notes => notes)
  moments = everyone.flat_map(sung => [sung.from, sung.to]).filter(moment => @has(moment))
  count_for(moments.map(moment => @share(moment)))
}

fn may_cut(song: Song, bar: Int, step: Int) -> Bool {
  line = on_timeline(bar, Fraction(step, song.bars[bar].steps))
  for voice, written in song.bars[bar].lines {
    var from = ratio(bar, 1)
    for beat in written.beats {
      to = from.plus(ratio(Int(beat.weight), written.beats.sum(it => Int(it.weight))))
      for moment in sung_by(song, voice).flat_map(sung => [sung.from, sung.to]) {
        if from.is_below(line) and line.is_below(to) and steps_until(song, moment).under > 1 {
          if not moment.is_below(from) and not to.is_below(moment) { return false }
        }
      }

      from = to
    }
  }

  true
}

fn runs_in(song: Song, bar: Int) -> List<Run> {
  steps = Int(song.bars[bar].steps)
  cuts = List.filled_by(steps + 1, step => Int(step)).filter(step => may_cut(song, bar, step))
  runs = List.filled_by(cuts.size - 1, i => run_of(song, bar, cuts[i], cuts[i + 1]))
  whole = run_of(song, bar, 0, steps)
  pulses = whole.count(song) else return runs
  if pulses <= 8 or runs.any(run => (run.count(song) else 1_000_001) > pulses) { return [whole] }
  runs
}

test "the figures, their counts and each note's count match the timeline's" (seed: u64) {
  song = each(draw_in_step(seed), draw_song(seed), draw_solo(seed))
  for index, bar in score_of(song.bars) {
    (figures, runs) = (figures_of(bar), runs_in(song, index))
    expect figures.map(it => (it.span.from, Int(it.steps()), it.pulses.map(count => Int(count))))
      == runs.map(run => (run.first, run.steps, run.count(song)))
    for at, run in runs {
      pulses = run.count(song) else continue
      for voice, lane in bar.lanes {
        shares = sung_by(song, voice).filter(it => run.has(it.from)).map(it => run.share(it.from))
        expect figures[at].onsets(lane).map(onset => figures[at].pulse_at(onset.time))
          == shares.map(share => some(Int(share.over * pulses / share.under) + 1))
      }
    }
  }
}

test "played bar by bar, each voice sings the timeline's notes" (seed: u64) {
  song = draw_song(seed)
  scored = score_of(song.bars)
  for voice in Voice.all {
    played = scored.flat_map(bar => {
      bar_line = seconds_until(song, ratio(bar.index, 1))
      notes_to_sing(scored[bar.index..], song.key, song.tempo, false)
        .filter(note => note.voice == voice)
        .map(note => (note.midi, bar_line + note.start, bar_line + note.start + note.length))
    })

    expected = sung_by(song, Int(voice))
    expect played.size == expected.size
    for at, (midi, from, to) in played {
      pitch = expected[at].note.pitch
      octave = if voice is :tenor | :bass { pitch.octave - 1 } else { Int(pitch.octave) }
      expect midi == song.key.doh + pitch.degree.semitones + 12 * octave
      expect (from - seconds_until(song, expected[at].from)).abs() < 1e-9
      expect (to - seconds_until(song, expected[at].to)).abs() < 1e-9
    }
  }
}

test "a looped figure has just what the timeline has in its steps" (seed: u64, muted: Voice) {
  song = draw_in_step(seed)
  for index, bar in score_of(song.bars) {
    for figure in figures_of(bar) {
      run = run_of(song, index, figure.span.from, figure.span.to)
      (start, end) = (seconds_until(song, run.from), seconds_until(song, run.to))
      round = round_of(bar, figure, song.key, song.tempo, [muted])
      expect (round.seconds - (end - start)).abs() < 1e-9
      for voice in Voice.all {
        played = round.notes.filter(note => note.voice == voice)
        expected = sung_by(song, Int(voice)).filter(
          sung => voice != muted and sung.from.is_below(run.to) and run.from.is_below(sung.to)
        )
        expect played.size == expected.size
        for at, sung in expected {
          (note, pitch) = (played[at], sung.note.pitch)
          octave = if voice is :tenor | :bass { pitch.octave - 1 } else { Int(pitch.octave) }
          expect note.midi == song.key.doh + pitch.degree.semitones + 12 * octave
          expect (start + note.start - max(seconds_until(song, sung.from), start)).abs() < 1e-9
          expect (start + note.start + note.length - min(seconds_until(song, sung.to), end)).abs()
            < 1e-9
        }
      }
    }
  }
}

// What's left of a voice's notes from a moment on.
fn sung_from(moment: Ratio, song: Song, voice: Voice) -> List<Sung> {
  sung_by(song, Int(voice))
    .filter(sung => moment.is_below(sung.to))
    .map(sung => Sung { ..sung, from: if sung.from.is_below(moment) { moment } else { sung.from } })
}

test "whichever beat is indented, the voice sings just the same after it" (
  seed: u64,
  voice: Voice,
) {
  song = draw_song(seed)
  for index, bar in song.bars {
    weights = bar.line(voice).beats.map(beat => Int(beat.weight))
    for beat in 1..weights.size {
      edited = apply_to_song(song, index, voice, [beat], :local(:indent)) catch _ { continue }
      end = on_timeline(index, Fraction(weights[..beat + 1].sum(), weights.sum()))
      expect sung_from(end, edited.song, voice) == sung_from(end, song, voice)
    }
  }
}

test "a change to a whole beat is warned of just when it retimes a note of another" (
  seed: u64,
  change: LocalEdit,
) {
  song = draw_solo(seed)
  notes = sung_by(song, 0)
  index = Int(seed % u64(song.bars.size))
  line = song.bars[index].lines[0]
  held_over = score_of(song.bars)[index].lanes[0].held_over
  weights = line.beats.map(beat => Int(beat.weight))
  for at, beat in line.beats {
    from = on_timeline(index, Fraction(weights[..at].sum(), weights.sum()))
    to = on_timeline(index, Fraction(weights[..at + 1].sum(), weights.sum()))

    // A note that's tied over the bar line belongs to the first beat.
    others = notes.filter(sung => {
      is_earlier = if at == 0 { not from.is_below(sung.to) } else { sung.from.is_below(from) }
      is_earlier or not sung.from.is_below(to)
    })

    for tried in [Edit.local(change), :local(:add_after), :local(:remove), :dot] {
      edited = apply_to_song(song, index, :leader, [at], tried) catch _ { continue }
      after = sung_by(edited.song, 0)
      is_warned = shifts_other_notes(line, edited.song.bars[index].lines[0], at, tried, held_over)
      redivides = tried is :dot | :local(:add_after | :weigh(_))
        or (tried is :local(:remove) and beat.body is :single(:rest))
      expect is_warned == (redivides and others.any(sung => not after.has(sung)))

      // No note begins elsewhere without a warning, unless she swapped it or squeezed it.
      if not is_warned and tried is not :local(:move_earlier | :move_later | :indent) {
        expect others.all(sung => after.any(it => it.from == sung.from and it.note == sung.note))
      }
    }
  }
}

fn sounds_within(part: Part) -> Int {
  if part.body is :group(inner) { inner.sum(sounds_within) } else { 1 }
}

// The parts with the weights that make their sounds last as in `after`, or none if one is over 8.
fn weighed_for(parts: [Part], before: [Written], after: [Written]) -> List<Part>? {
  var weighed = List<Part>(), lengths = List<Ratio>(), first = 0, has_changed = false
  for part in parts {
    end = first + sounds_within(part)
    (was, now) = (before[first..end], after[first..end])
    length = now[now.size - 1].to.minus(now[0].from)
    if length != was[was.size - 1].to.minus(was[0].from) { has_changed = true }
    lengths.push(length)
    weighed.push(match part.body {
      :group(inner) => Part { ..part, body: :group(try weighed_for(inner, was, now)) }
      :single(_) => part
    })

    first = end
  }

  if not has_changed { return weighed }
  var unit = lengths[0]
  for it in lengths {
    unit = ratio(gcd(unit.over * it.under, it.over * unit.under), unit.under * it.under)
  }

  for at, length in lengths {
    weighed[at].weight = try Weight.of(Int(length.over * unit.under / (length.under * unit.over)))
  }

  weighed
}

// The beats once the bar's sound number `at` is dotted, or none if it can't be.
fn with_dot(beats: [Part], at: Int) -> List<Part>? {
  var before = List<Written>()
  write_out(edit before, beats, ratio(0, 1), ratio(1, 1))
  (note, next) = (before[at], try before.get(at + 1))
  if note.sound is not :note(_) or next.sound is :tie { return none }
  for count, beat in beats {
    is_last_part = beat.body is :group(_) and beats[..count + 1].sum(sounds_within) == at + 1
    if is_last_part and next.sound is :note(_) { return none }
  }

  length = note.to.minus(note.from)
  end = note.to.plus(ratio(length.over, 2 * length.under))
  if not end.is_below(next.to) { return none }
  var after = copy before
  after[at].to = end
  after[at + 1].from = end
  weighed_for(beats, before, after)
}

// Dots each of a line's sounds in turn, and returns how many of those dots were made.
fn check_dots(line: Line) -> Int {
  var made = 0
  for at, cell in cells_of(line) {
    edited = edits.apply(line, cell.path, :dot, false) catch _ {
      expect with_dot(line.beats, at) is none
      continue
    }

    expect with_dot(line.beats, at) == edited.line.beats and edited.path == cell.path
    made += 1
  }

  made
}

test "any note is dotted, or refused, just as on the timeline" (seed: u64) {
  for bar in draw_song(seed).bars {
    for line in bar.lines { _ = check_dots(line) }
  }
}

// Few dots can be made deep in a drawn line, so this tries small weights in shapes of every depth.
test "so is each note of small lines, however they're divided and weighted" {
  shape = each(
    "A B C",
    "(A B) C",
    "A (B C)",
    "(A B C)*2 s*2",
    "((A B) C) s",
    "(A (B C)) s",
    "(d A) (B C)",
    "((d A) (B C))",
    "(((A B) C) .)",
    "(. (A (B C)))",
    "(((d A)*2)*2 ((B C)))",
    "((A)) (B) C",
  )
  var made = 0
  for b in ["r", ".", "-"] {
    for n in 0..64 {
      weights = [n % 4, n / 4 % 4, n / 16].map(choice => [1, 2, 3, 8][choice])
      written = shape
        .replace("A", "d:la*{weights[0]}")
        .replace("B", "{b}*{weights[1]}")
        .replace("C", "m:lo*{weights[2]}")
      made += check_dots(read_line(written))
    }
  }

  expect made >= 10
}
