import icons { Icon }
import widgets/dialog
import widgets/shortcuts
import ./keyboard

pub view Help() {
  var is_open = false

  <button class="ghost icon" aria-label="Help" data-tip="How it works" on.click={@is_open = true}>
    <Icon name={icons.info}/>
  </button>
  if @is_open {
    <dialog.Sheet side={:right} aria-label="How it works" on.close={@is_open = false}>
      <div class="stack">
        <div class="row">
          <h2>"How it works"</h2>
          <button class="end" on.click={@is_open = false}>"Close"</button>
        </div>
        <p>
          <b>"Steps and beats. "</b>
          "A bar lasts a number of steps, which the choir’s feet keep. Each voice cuts that time into "
          "its own beats, so the leader can have three where the basses have two."
        </p>
        <p>
          <b>"Parts and weights. "</b>
          "Split a beat into parts, and split those again. A part with weight ×2 gets twice the time "
          "of a ×1 beside it, and together they always fill their parent exactly."
        </p>
        <p>
          <b>"Dotting. "</b>
          "Dot makes a note half as long again, and sets the weights for you. The time comes from the "
          "next note or rest in the bar. A beat’s last part can only take it from a rest, so that no "
          "note in the next beat is shifted."
        </p>
        <p>
          <b>"Indenting. "</b>
          "An indented note is squeezed into the time of the one before it. A whole beat leaves a rest "
          "behind, so that the other beats stay put, or a tie if a tie comes next."
        </p>
        <p>
          <b>"Notes. "</b>
          "Type d r m f s l t, or de re ma fe se le ta for the notes between. Add , for an octave down "
          "or ' for an octave up. A dash is a tie, and an empty note is a rest. Enter goes to the next."
        </p>
        <p>
          <b>"Pulses. "</b>
          "Each bar is counted in the fewest equal pulses on which every note begins and ends."
        </p>
        <p>
          <b>"Figures. "</b>
          "A bar of more than 8 pulses is cut between its steps, where it can be, into figures that "
          "each have their own count. Pick one in Teach this bar, and loop it."
        </p>
        <shortcuts.Sheet commands={keyboard.commands}/>
      </div>
    </dialog.Sheet>
  }
}
