// Proves that indenting a beat never changes what the voice sings after that beat.
import ./edits { apply_to_song }
import ./faithful { held_into }
import ./part { Sound, sounds_in }
import ./solfa { Pitch }
import ./song { Song, Voice }
import ./ties { pitch_after }

pub spec fn written_in(song: Song, bar: Int, voice: Voice) -> [Sound] {
  require 0 <= bar < song.bars.size

  sounds_in(song.bars[bar].lines[Int(voice)].beats)
}

// What's sung on the note, rest or tie that has `later` more after it in its bar. Counting from the
// end finds the same one before and after an edit that's earlier in the bar.
pub spec fn sung_on(song: Song, bar: Int, voice: Voice, later: Int) -> Pitch? {
  require 0 <= bar < song.bars.size

  sounds = written_in(song, bar, voice)
  pitch_after(sounds, sounds.size - later, held_into(song.bars, bar, voice))
}

// That these keep their times is `edits.other_notes_stay`.
pub proof fn what_follows_is_sung_as_before(
  song: Song,
  at: Int,
  voice: Voice,
  beat: Int,
  bar: Int,
  later: Int,
) {
  require 0 <= at <= bar < song.bars.size

  spec beats = song.bars[at].lines[Int(voice)].beats

  require 0 <= beat < beats.size
  require 0 <= later < written_in(song, bar, voice).size
  require bar > at or later < sounds_in(beats[beat + 1..]).size

  claim if apply_to_song(song, at, voice, [beat], :indent) returns edited {
    sung_on(edited.song, bar, voice, later) == sung_on(song, bar, voice, later)
  }
}
