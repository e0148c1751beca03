// The editor, which shows one voice's bar at a time.
import widgets/tabs
import ./music/song { Voice }
import ./rows { Rows }
import ./tools { Tools }
import ./workspace { Cursor }

pub view Outline() {
  <section class="paper outline voice-{workspace.cursor.voice.name}" aria-label="Outline">
    <h2>"Bar {workspace.cursor.bar + 1}"</h2>
    <tabs.Tabs
      id="voices"
      aria-label="Voice"
      items={Voice.all}
      selected={workspace.cursor.voice}
      on.select={workspace.select(Cursor { bar: workspace.cursor.bar, voice: value })}
    >
      view label(voice) {
        <span class="voice voice-{voice.name}">{voice.label}</span>
      }
    </tabs.Tabs>
    <tabs.Panel id="voices" class="line"><Rows/></tabs.Panel>
    <Tools/>
  </section>
}
