import icons { Icon }
import widgets/dialog
import widgets/toasts
import widgets/tooltips
import ./help { Help }
import ./history
import ./keyboard
import ./library
import ./outline { Outline }
import ./sheet { Sheet }
import ./songbook { Songbook }
import ./synth { Speakers, Synth }
import ./transport { Transport }
import ./typing

with Speakers = Synth {}

view Page() {
  if library.is_loading { return }
  <div on.keydown={keyboard.press(event)} on.focusin={history.end_visit()}>
    <TopBar/>
    <main>
      <Outline/>
      <section class="paper sheet" aria-label="Song"><Sheet/></section>
    </main>
    <dialog.ConfirmDialog/>
    <toasts.ToastList/>
    <tooltips.Tooltips/>
  </div>
}

view TopBar() {
  <header class="top">
    <h1>
      // The mark is three beats over two.
      <svg viewBox="0 0 32 22" aria-hidden="true">
        for i in 0..3 {
          <rect class="voice-leader" x={i * 11} width="9" height="10" rx="3"/>
        }
        for i in 0..2 {
          <rect class="voice-bass" x={F64(i) * 16.5} y="12" width="14.5" height="10" rx="3"/>
        }
      </svg>
      <span>"Rhythms Within Rhythms"</span>
    </h1>
    <Transport/>
    <div class="actions">
      <button
        class="ghost icon"
        aria-label="Undo"
        data-tip="Undo"
        disabled={not typing.can_undo}
        on.click={history.undo_step()}
      >
        <Icon name={icons.undo_2}/>
      </button>
      <button
        class="ghost icon"
        aria-label="Redo"
        data-tip="Redo"
        disabled={not history.can_redo}
        on.click={history.redo_step()}
      >
        <Icon name={icons.redo_2}/>
      </button>
      <Songbook/>
      <Help/>
    </div>
  </header>
}
