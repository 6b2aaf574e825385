import site
import widgets/toasts
import widgets/tooltips
import ./rules/backup
import ./rules/draft { Draft }
import ./rules/plan
import ./state/editor
import ./state/notebook
import ./state/observer
import ./state/planner
import ./state/review
import ./state/site_clock
import ./views/logbook { Logbook }
import ./views/morning_bar { MorningBar }
import ./views/plan_panel { PlanPanel }
import ./views/review_dialog { ReviewDialog }
import ./views/session_form { SessionForm }
import ./views/sky_chart { SkyChart }
import ./views/top_bar { TopBar }
import ./views/totals { Totals }
import ./views/watch_lists { WatchLists }

// Every order on the page comes from the function that's proved to follow the settings.
claim never uses plan.suggest except [planner.plan_for]

// A session is saved just as the form made it, a backup held it, or the log had it before it was
// deleted. So nothing on the way can make a hazy sweep deep.
claim before notebook.save(session) {
  (any Draft.to_session returned made { made == session })
    or (any backup.read(_) returned some(found) { found.sessions.has(session) })
    or review.listed.any(conflict => conflict.theirs == session)
    or any notebook.find(_) returned some(deleted) { deleted == session }
}

// The only session that's ever saved over is the version that the observer opened to correct, or
// the one that's listed beside the backup's version that takes its place.
claim before notebook.save(session) {
  notebook.find(session.id) is none
    or notebook.find(session.id) == editor.original
    or review.listed.any(
      shown => notebook.find(session.id) == shown.mine and session == shown.theirs
    )
}

// So apart from the form, only "Take the backup's" saves over a session.
claim never uses notebook.save except [notebook.add, editor.save, review.take_theirs]

// A form that another tab has ended, or has noted haze in, isn't saved from an old copy.
claim before editor.save(_) { not editor.is_behind }

// A restore never passes in silence over a session that differs.
claim never uses notebook.restore except [review.restore]
claim before review.restore(found) { found.has_one_version_each() }

// Until the log has loaded, every session seems to be missing, and a restore would save over it.
claim before notebook.restore(_) { notebook.is_loaded }

// So would a form that came back before the log did.
claim before editor.save(_) { not editor.has_come_back or notebook.is_loaded }

with site_clock.WallClock = site_clock.DeviceClock {}

const config = site.Config { permissions: [:feature(:geolocation)] }

view Page() {
  <div class="page dark">
    <TopBar/>
    <main>
      if notebook.is_sample { <SampleNotice/> }
      if notebook.is_incomplete {
        <p class="notice" role="alert">
          "Some saved sessions couldn't be read, so they're missing from the chart and the totals."
        </p>
      }
      <SettingsNotice/>
      <div class="summary"><MorningBar/><Totals/></div>
      <div class="desk">
        <SkyChart/>
        if editor.form is some(form) {
          <SessionForm key={editor.fields_key} opened={form.typed}/>
        } else {
          <PlanPanel/>
        }
      </div>
      <WatchLists/>
      <Logbook/>
    </main>
    if not review.listed.is_empty() { <ReviewDialog/> }
    <tooltips.Tooltips/>
    <toasts.ToastList/>
  </div>
}

view SampleNotice() {
  <aside class="notice row" aria-label="Sample">
    <p>
      <strong>"This is a sample year of comet hunting. "</strong>
      "It goes away when you log a session of your own."
    </p>
    <button class="small end" on.click={notebook.put_sample_away()}>"Start my own notebook"</button>
  </aside>
}

// Either fault would send the observer to a patch at the wrong time, with nothing looking amiss.
view SettingsNotice() {
  if observer.is_unreadable {
    <p class="notice" role="alert">
      "Your settings couldn't be read, so this is the sky at {observer.chosen.site_name}. "
      "Set your site again."
    </p>
  } else if site_clock.zone != observer.chosen.zone {
    <p class="notice" role="alert">
      "This browser doesn't know your site's time zone, so all times are in {site_clock.zone}."
    </p>
  }
}
