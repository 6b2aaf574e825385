import ./state/notebook
import ./views/morning_bar { MorningBar }
import ./views/sky_chart { SkyChart }
import ./views/totals { Totals }

view Page() {
  <div class="page dark">
    <header class="row">
      <h1><img src="/comet.svg" alt=""/>"Comet Sweep Notebook"</h1>
    </header>
    <main>
      if notebook.is_sample { <SampleNotice/> }
      <div class="summary"><MorningBar/><Totals/></div>
      <SkyChart/>
    </main>
  </div>
}

view SampleNotice() {
  <aside class="notice row" aria-label="Sample">
    <p>
      <strong>"This is a sample year of comet hunting. "</strong>
      "It goes away when you log a session of your own."
    </p>
    <button class="small end" on.click={notebook.put_sample_away()}>"Start my own notebook"</button>
  </aside>
}
