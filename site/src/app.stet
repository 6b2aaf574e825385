import icons { Icon }
import widgets/toasts
import ./state/editor
import ./state/notebook
import ./views/logbook { Logbook }
import ./views/morning_bar { MorningBar }
import ./views/plan_panel { PlanPanel }
import ./views/session_form { SessionForm }
import ./views/sky_chart { SkyChart }
import ./views/totals { Totals }
import ./views/watch_lists { WatchLists }

fn log_session() {
  editor.open_new()
  Window.focus("chart")
}

view Page() {
  <div class="page dark">
    <header class="row">
      <h1><img src="/comet.svg" alt=""/>"Comet Sweep Notebook"</h1>
      <button class="primary" disabled={editor.is_open} on.click={log_session()}>
        <Icon name={icons.pencil_line}/>"Log a session"
      </button>
    </header>
    <main>
      if notebook.is_sample { <SampleNotice/> }
      <div class="summary"><MorningBar/><Totals/></div>
      <div class="desk">
        <SkyChart/>
        if editor.opened is some(opened) {
          <SessionForm key={opened.id} opened={opened}/>
        } else {
          <PlanPanel/>
        }
      </div>
      <WatchLists/>
      <Logbook/>
    </main>
    <toasts.ToastList/>
  </div>
}

view SampleNotice() {
  <aside class="notice row" aria-label="Sample">
    <p>
      <strong>"This is a sample year of comet hunting. "</strong>
      "It goes away when you log a session of your own."
    </p>
    <button class="small end" on.click={notebook.put_sample_away()}>"Start my own notebook"</button>
  </aside>
}
