// The editor, which shows one voice's bar at a time.
import widgets/tabs
import ./bars { BarHeader }
import ./music/song { Voice }
import ./rows { Rows }
import ./tools { Tools }
import ./workspace { Cursor }

pub view Outline() {
  <section class="paper outline voice-{workspace.cursor.voice.name}" aria-label="Outline">
    <BarHeader/>
    <tabs.Tabs
      id="voices"
      aria-label="Voice"
      items={Voice.all}
      selected={workspace.cursor.voice}
      on.select={workspace.select(Cursor { bar: workspace.cursor.bar, voice: value })}
    >
      view label(voice) {
        <span class="voice voice-{voice.name}">{voice.label}</span>
      }
    </tabs.Tabs>
    <tabs.Panel id="voices" class="line"><Rows/></tabs.Panel>
    <p class="tip">"Pick a note, here or on the chart, and then change it."</p>
    <Tools/>
  </section>
}
