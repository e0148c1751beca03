// A list of every shared entry and breath in the song, with the syllables that fall together.
import fields
import extra/data_table
import ./music/entries { Entry, note_at }
import ./music/figures { Figure, figures_of }
import ./music/fraction { BarTime, Fraction }
import ./music/score { ScoredBar }
import ./music/song { Voice }
import ./printing
import ./wording { figure_label, figure_noun, steps_label }
import ./workspace

pub data Cue {
  id: Text,
  bar: Int,
  count: Text,
  what: Text,
  leader: Text = "",
  alto: Text = "",
  tenor: Text = "",
  bass: Text = "",
}

pub Cue is fields.Fields

pub view Cues() {
  live columns = [
    data_table.column("bar", "Bar", sortable: false),
    data_table.column("count", "Count", sortable: false),
    data_table.column("what", "Cue", sortable: false),
  ] + Voice.all.map(voice_column)
  live cues = workspace.score.flat_map(cues_in)
  live listing = data_table.table(@cues, cue => cue.id, @columns, is_paged: false)

  if @cues.is_empty() {
    <p class="empty">
      "No two voices enter together, and they never all rest long enough to breathe."
    </p>
    return
  }

  <data_table.Table table={@listing} label="Cues" class="cues">
    view body() {
      // The table's own rows stop at 10,000 on paper, and a song can have more cues than that.
      if printing.is_printing {
        for index, row in @listing.page key row.id {
          <CueRow listing={@listing} index={index} row={row}/>
        }
      } else {
        <data_table.Rows table={@listing}>
          view row(index, row) { <CueRow listing={@listing} index={index} row={row}/> }
        </data_table.Rows>
      }
    }
  </data_table.Table>
}

view CueRow(listing: data_table.table<Cue>, index: Size, row: data_table.Row<Cue>) {
  <data_table.TableRow table={listing} index={index} row={row}>
    view cell(cue, field) {
      if field == "bar" { <span class="card-only">"Bar "</span> }
      <span class="cue-{field} voice-{field}">{listing.cell_text(cue, field)}</span>
    }
  </data_table.TableRow>
}

fn voice_column(voice: Voice) -> data_table.Column {
  data_table.column(voice.name, voice.label, sortable: false)
}

fn cues_in(bar: ScoredBar) -> List<Cue> {
  figures = figures_of(bar)
  var timed = bar.entries.map(entry => (entry.time, entry_cue(bar, figures, entry)))
  for breath in workspace.breaths_by_bar[bar.index] {
    if not breath.begins_here { continue }
    time = breath.interval.from
    what = "Breathe for {steps_label(breath.whole_steps)}"
    timed.push((time, cue_at(bar, figures, time, what)))
  }

  timed.sort_with((a, b) => a.0.is_before(b.0))
  timed.map(((_, cue)) => cue)
}

fn cue_at(bar: ScoredBar, figures: [Figure], time: BarTime, what: Str) -> Cue {
  figure = figures.first_where(it => it.holds(time)) else panic("the figures fill the bar")
  Cue {
    id: "{bar.index} {time.label()}",
    bar: bar.index + 1,
    count: count_label(figure, time),
    what,
  }
}

fn count_label(figure: Figure, time: BarTime) -> Text {
  count = if figure.pulse_at(time) is some(number) and figure.pulses is some(pulses) {
    "{number} of {pulses}"
  } else {
    "{figure.share_at(time).label()} of the {figure_noun(figure)}"
  }

  if figure.is_whole_bar() { count } else { "{figure_label(figure)}, {count}" }
}

fn entry_cue(bar: ScoredBar, figures: [Figure], entry: Entry) -> Cue {
  what = if entry.voices.size == Voice.all.size { "All four enter" } else { "Enter together" }
  Cue {
    ..cue_at(bar, figures, entry.time, what),
    leader: sung_at(bar, :leader, entry.time),
    alto: sung_at(bar, :alto, entry.time),
    tenor: sung_at(bar, :tenor, entry.time),
    bass: sung_at(bar, :bass, entry.time),
  }
}

fn sung_at(bar: ScoredBar, voice: Voice, time: Fraction) -> Text {
  some(:note(note)) = note_at(bar.lane(voice).cells, time)?.sound else return ""
  "{note.syllable} ({note.pitch.label()})".trim()
}
