// What has been handed to the speakers. All its times are on their clock, which stands still until
// they've started. The page's own clock is in playhead.stet.
import ./music/performance { SungNote }
import ./synth { Speakers }

// It's in seconds, as are the constants.
pub type AudioTime = distinct F64

fn AudioTime.plus(self, seconds: F64) -> AudioTime { self + AudioTime(seconds) }

// A bar that has no other to follow begins this long after it's handed over.
pub const latency = 0.1

// The others are handed over this far ahead, so that a busy page doesn't make the music stumble.
// They can't be changed after that, so this has to stay under the second that README.md promises.
const lookahead = 0.9

// Speakers may start this late, and the playhead then runs ahead of them.
const longest_delay = 2.0

// The two clocks don't tick together, so this much more is allowed.
const clock_slack = 0.2

// No bar is put further than this ahead of the speakers, so that a song still ends if they never
// start. It includes `latency`, since the playhead asks for each bar that long before it's due.
pub const longest_lead = longest_delay + (latency + clock_slack)

// When all that's been handed over will end.
var queued_until = AudioTime(0.0)

pub fn now() -> AudioTime { AudioTime(Speakers.time()) }

pub fn needs_more(time: AudioTime) -> Bool { @queued_until < time.plus(lookahead) }

pub fn is_all_heard() -> Bool { now() >= @queued_until }

pub fn hand_over(notes: [SungNote], clicks: [F64], seconds: F64, cuts_off: Bool) {
  start = next_bar_line()
  Speakers.queue_bar(notes, clicks, F64(start), cuts_off)
  @queued_until = start.plus(seconds)
}

fn next_bar_line() -> AudioTime {
  time = now()
  if time < @queued_until {
    min(@queued_until, time.plus(longest_lead))
  } else {
    time.plus(latency)
  }
}

pub fn clear() { @queued_until = AudioTime(0.0) }
