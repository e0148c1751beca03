// A small synthesizer, which queues each bar on the audio clock so that its rhythm is steady.
import browser
import ./music/performance { SungNote }
import ./music/song { Voice }

// All that the page plays goes through here, so that a test can listen in.
pub port Speakers {
  wake()
  silence()

  // Reads the audio clock, in seconds. It stands still until the speakers have started.
  time() -> F64

  // `start` is on that clock. With `cuts_off`, any note from an earlier bar stops then.
  queue_bar(notes: [SungNote], clicks: [F64], start: F64, cuts_off: Bool)
}

pub data Synth {}

pub Synth is Speakers {
  fn wake(self) { wake() }
  fn silence(self) { silence() }
  fn time(self) -> F64 { time() }
  fn queue_bar(self, notes: [SungNote], clicks: [F64], start: F64, cuts_off: Bool) {
    queue_bar(notes, clicks, start, cuts_off)
  }
}

var audio: AudioContext? = none
var output: GainNode? = none

// The notes reach the output through this, which is swapped for another to cut them off.
var choir: GainNode? = none

// The voices stand apart, as they would in the hall, which makes each easier to follow.
table pan_of(voice: Voice) -> F64 {
  :leader => -0.5
  :alto   => -0.15
  :tenor  => 0.15
  :bass   => 0.5
}

// A browser only allows sound after a click, so call this from one.
fn wake() {
  if @audio is none and window.supports("AudioContext") { @audio = AudioContext() }
  context = @audio else return
  silence()
  volume = GainNode(context, gain: 0.8)
  volume.connect(context.destination)
  @output = volume
}

fn silence() {
  if @output is some(volume) { volume.disconnect() }
  @output = none
  @choir = none
}

fn time() -> F64 { @audio?.current_time else 0.0 }

fn queue_bar(notes: [SungNote], clicks: [F64], start: F64, cuts_off: Bool) {
  context = @audio else return
  speaker = @output else return
  if cuts_off { cut_off(start) }
  singers = @choir else new_choir(context, speaker)
  for note in notes { sing(context, singers, note, start + note.start) }
  for i, time in clicks {
    click(context, speaker, if i == 0 { 1760.0 } else { 1175.0 }, start + time)
  }
}

// The notes fade over a few milliseconds, since a sudden stop would click.
fn cut_off(time: F64) {
  if @choir is some(volume) { volume.gain.set_target_at_time(0.0, time, 0.005) }
  @choir = none
}

fn new_choir(context: AudioContext, speaker: GainNode) -> GainNode {
  volume = GainNode(context)
  volume.connect(speaker)
  @choir = volume
  volume
}

fn sing(context: AudioContext, speaker: GainNode, note: SungNote, start: F64) {
  frequency = 440.0 * 2.0.pow(F64(note.midi - 69) / 12.0)
  tone = OscillatorNode(context, frequency: frequency, type: :sawtooth)
  vowel = BiquadFilterNode(context, frequency: 600.0 + frequency * 1.5)
  place = StereoPannerNode(context, pan: pan_of(note.voice))

  // Each note starts crisply and dies away, so that two of the same pitch are heard as two.
  edge = min(0.015, note.length / 8.0)
  volume = GainNode(context, gain: 0.0)
  volume.gain.set_value_at_time(0.0, start)
  volume.gain.linear_ramp_to_value_at_time(0.2, start + edge)
  volume.gain.linear_ramp_to_value_at_time(0.09, start + note.length - 4.0 * edge)
  volume.gain.linear_ramp_to_value_at_time(0.0, start + note.length)

  tone.connect(vowel)
  vowel.connect(volume)
  volume.connect(place)
  place.connect(speaker)
  tone.start(start)
  tone.stop(start + note.length)
}

fn click(context: AudioContext, speaker: GainNode, frequency: F64, start: F64) {
  tone = OscillatorNode(context, frequency: frequency)
  volume = GainNode(context, gain: 0.0)
  volume.gain.set_value_at_time(0.25, start)
  volume.gain.exponential_ramp_to_value_at_time(0.001, start + 0.04)
  tone.connect(volume)
  volume.connect(speaker)
  tone.start(start)
  tone.stop(start + 0.04)
}
