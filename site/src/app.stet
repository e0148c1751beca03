import widgets/toasts
import ./chart { Chart }
import ./outline { Outline }
import ./workspace

view Page() {
  <div class="app">
    <main>
      <Outline/>
      <section class="paper sheet" aria-label="Song">
        <h1>{workspace.song.title}</h1>
        <Chart/>
      </section>
    </main>
    <toasts.ToastList/>
  </div>
}
