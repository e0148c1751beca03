// The controls for listening.
import icons { Icon }
import ./editing
import ./library
import ./music/song { Song, Tempo, Voice }
import ./pick
import ./player
import ./wording { figure_label }
import ./workspace

pub view Transport() {
  live tempo = Int(library.song.tempo)

  <div class="transport">
    <button class="primary play" on.click={player.toggle(:whole_song)}>
      if player.mode == :whole_song {
        <Icon name={icons.square}/>"Stop"
      } else {
        <Icon name={icons.play}/>"Play"
      }
    </button>
    <button class="loop" aria-pressed={player.mode == :one_bar} on.click={player.toggle(:one_bar)}>
      <Icon name={icons.repeat}/>"Loop bar {workspace.cursor.bar + 1}"
    </button>

    // An edit can leave a looping bar uncut, and she must still be able to stop it.
    if not pick.figure.is_whole_bar() or player.mode == :one_figure {
      <button
        class="loop"
        aria-pressed={player.mode == :one_figure}
        on.click={player.toggle(:one_figure)}
      >
        <Icon name={icons.repeat}/>"Loop {figure_label(pick.figure).lower_ascii()}"
      </button>
    }
    <div class="tempo">
      <input
        type="range"
        aria-label="Tempo"
        min="20"
        max="160"
        value={@tempo}
        on.input={set_tempo(value)}
      />
      <span>"{@tempo} steps a minute"</span>
    </div>
  </div>
}

pub view Mixer() {
  <div class="mixer" role="group" aria-label="What to hear">
    "Hear"
    for voice in Voice.all {
      <button
        class="plain voice-{voice.name}"
        aria-label="Hear {voice.label}"
        aria-pressed={not player.muted.has(voice)}
        on.click={player.toggle_voice(voice)}
      >
        {voice.label}
      </button>
    }
    <button
      class="plain"
      aria-label="Hear the pulse"
      aria-pressed={player.has_clicks}
      on.click={player.toggle_clicks()}
    >
      "Pulse"
    </button>
  </div>
}

fn set_tempo(wanted: Int) {
  tempo = Tempo.of(wanted) else return
  editing.revise(Song { ..library.song, tempo }, workspace.cursor, field: :tempo)
}
