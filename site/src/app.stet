import site
import widgets/toasts
import widgets/tooltips
import ./rules/plan
import ./state/editor
import ./state/notebook
import ./state/outlook
import ./views/logbook { Logbook }
import ./views/morning_bar { MorningBar }
import ./views/plan_panel { PlanPanel }
import ./views/session_form { SessionForm }
import ./views/sky_chart { SkyChart }
import ./views/top_bar { TopBar }
import ./views/totals { Totals }
import ./views/watch_lists { WatchLists }

// Every order on the page comes from the function that's proved to follow the settings.
claim never uses plan.suggest except [outlook.plan_for]

const config = site.Config { permissions: [:feature(:geolocation)] }

view Page() {
  <div class="page dark">
    <TopBar/>
    <main>
      if notebook.is_sample { <SampleNotice/> }
      if notebook.is_incomplete {
        <p class="notice" role="alert">
          "Some saved sessions couldn't be read, so they're missing from the chart and the totals."
        </p>
      }
      <div class="summary"><MorningBar/><Totals/></div>
      <div class="desk">
        <SkyChart/>
        if editor.opened is some(opened) {
          <SessionForm key={opened.id} opened={opened}/>
        } else {
          <PlanPanel/>
        }
      </div>
      <WatchLists/>
      <Logbook/>
    </main>
    <tooltips.Tooltips/>
    <toasts.ToastList/>
  </div>
}

view SampleNotice() {
  <aside class="notice row" aria-label="Sample">
    <p>
      <strong>"This is a sample year of comet hunting. "</strong>
      "It goes away when you log a session of your own."
    </p>
    <button class="small end" on.click={notebook.put_sample_away()}>"Start my own notebook"</button>
  </aside>
}
