import ./chart { Chart }
import ./workspace

view Page() {
  <main class="flow">
    <section class="paper" aria-label="Rehearsal chart">
      <h1>{workspace.song.title}</h1>
      <Chart/>
    </section>
  </main>
}
