// Proves that indenting a beat never changes what the voice sings after that beat.
import ./edits { apply_to_song }
import ./faithful { held_into }
import ./part { Sound, sounds_in }
import ./solfa { Pitch }
import ./song { Song, Voice, differ_only_in }
import ./ties { pitch_after }

pub spec fn written_in(song: Song, bar: Int, voice: Voice) -> [Sound] {
  require 0 <= bar < song.bars.size

  sounds_in(song.bars[bar].lines[Int(voice)].beats)
}

// What's sung on the note, rest or tie that has `later` more after it in its bar. Counting from the
// end finds the same one before and after an edit that's earlier in the bar.
pub spec fn sung_on(song: Song, bar: Int, voice: Voice, later: Int) -> Pitch? {
  require 0 <= bar < song.bars.size

  sounds = written_in(song, bar, voice)
  pitch_after(sounds, sounds.size - later, held_into(song.bars, bar, voice))
}

// That these keep their times is `edits.other_notes_stay`.
pub proof fn what_follows_is_sung_as_before(
  song: Song,
  at: Int,
  voice: Voice,
  beat: Int,
  bar: Int,
  later: Int,
) {
  require 0 <= at <= bar < song.bars.size

  spec beats = song.bars[at].lines[Int(voice)].beats

  require 0 <= beat < beats.size
  require 0 <= later < written_in(song, bar, voice).size
  require bar > at or later < sounds_in(beats[beat + 1..]).size

  claim if apply_to_song(song, at, voice, [beat], :indent) returns edited {
    sung_on(edited.song, bar, voice, later) == sung_on(song, bar, voice, later)
  }

  if apply_to_song(song, at, voice, [beat], :indent) returns edited {
    (before, after) = (written_in(song, at, voice), written_in(edited.song, at, voice))
    count = sounds_in(beats[..beat + 1]).size
    held = held_into(song.bars, at, voice)
    prove before == sounds_in(beats[..beat + 1]) + sounds_in(beats[beat + 1..])
    earlier_bars_hold_alike(song, edited.song, at, voice, at)
    runs_are_sung_alike(before, 0, held, after, 0, held, count)
    if bar == at {
      runs_are_sung_alike(before, count, held, after, count + 1, held, before.size - later - count)
    } else {
      if count < before.size {
        runs_are_sung_alike(before, count, held, after, count + 1, held, before.size - count)
      }

      later_bars_are_sung_alike(song, edited.song, at, voice, bar, later)
    }
  }
}

// The same run of sounds is sung alike in two places, unless it begins with a tie that holds
// something else.
proof fn runs_are_sung_alike(
  a: [Sound],
  from_a: Int,
  held_a: Pitch?,
  b: [Sound],
  from_b: Int,
  held_b: Pitch?,
  count: Int,
) {
  require count >= 1 and 0 <= from_a <= a.size - count and 0 <= from_b <= b.size - count
  require every i in 0..count { a[from_a + i] == b[from_b + i] }
  require if a[from_a] is :tie {
    pitch_after(a, from_a, held_a) == pitch_after(b, from_b, held_b)
  }

  decreases count
  claim pitch_after(a, from_a + count, held_a) == pitch_after(b, from_b + count, held_b)

  if count > 1 {
    runs_are_sung_alike(a, from_a, held_a, b, from_b, held_b, count - 1)
  }
}

proof fn earlier_bars_hold_alike(a: Song, b: Song, at: Int, voice: Voice, bar: Int) {
  require differ_only_in(a, b, at, voice) and 0 <= bar <= at < a.bars.size
  decreases bar
  claim held_into(a.bars, bar, voice) == held_into(b.bars, bar, voice)

  if bar > 0 { earlier_bars_hold_alike(a, b, at, voice, bar - 1) }
}

proof fn later_bars_are_sung_alike(a: Song, b: Song, at: Int, voice: Voice, bar: Int, later: Int) {
  require differ_only_in(a, b, at, voice) and 0 <= at < bar < a.bars.size
  require 0 <= later < written_in(a, bar, voice).size
  require if written_in(a, at + 1, voice).first() == :tie {
    held_into(a.bars, at + 1, voice) == held_into(b.bars, at + 1, voice)
  }

  decreases bar
  claim sung_on(a, bar, voice, later) == sung_on(b, bar, voice, later)

  if bar > at + 1 { later_bars_are_sung_alike(a, b, at, voice, bar - 1, 0) }
  sounds = written_in(a, bar, voice)
  (held_a, held_b) = (held_into(a.bars, bar, voice), held_into(b.bars, bar, voice))
  runs_are_sung_alike(sounds, 0, held_a, sounds, 0, held_b, sounds.size - later)
}
