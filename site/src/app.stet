import ./views/morning_bar { MorningBar }
import ./views/sky_chart { SkyChart }

view Page() {
  <div class="page dark">
    <header class="row">
      <h1><img src="/comet.svg" alt=""/>"Comet Sweep Notebook"</h1>
    </header>
    <main>
      <div class="summary"><MorningBar/></div>
      <SkyChart/>
    </main>
  </div>
}
