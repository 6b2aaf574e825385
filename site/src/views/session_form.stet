import router
import widgets/toasts
import ../rules/draft { Draft, Mistake, Times }
import ../rules/sessions { Session }
import ../state/brush
import ../state/editor
import ../state/notebook
import ../state/observer
import ../state/site_clock
import ./words

type Reading = ready(Session) | mistaken(Mistake)

fn reading_of(typed: Draft) -> Reading {
  :ready(editor.read(typed) catch mistake { return :mistaken(mistake) })
}

pub view SessionForm(opened: Draft) {
  var typed = opened
  var has_tried = false
  live reading = reading_of(@typed)

  task keep_changes {
    restart on @typed, brush.marked

    editor.keep_changes(@typed)
  }

  task guard_against_leaving {
    await router.ask_before_leaving("Leave without saving this session?")
  }

  fn save() {
    @has_tried = true
    site_clock.catch_up()
    if not editor.is_up_to_date() {
      return toasts.show("This form was changed or closed in another tab, so nothing was saved.")
    }

    // The form is read afresh, so that the claim in app.stet sees the session being made.
    :ready(session) = reading_of(@typed) else return
    editor.save(session)
    toasts.show(
      "Saved a {session.depth().name} sweep of {words.patch_count(session.patches.size)}."
    )
  }

  <form class="panel" aria-label="Session" on.submit={save()}>
    <h2>
      if editor.original is none { "New session" } else { "Correct this session" }
    </h2>
    if editor.is_unkept {
      <p class="warning" role="status">
        "This browser couldn't keep the form, so save it before you leave."
      </p>
    } else if editor.has_come_back {
      <p class="warning" role="status">"This form was kept from before, and isn't saved yet."</p>
    }
    <Marks times={@typed.times}/>
    <label>
      "Date it began" <input id="session-date" type="date" value={edit @typed.times.date}/>
    </label>
    <div class="pair">
      <label>"From" <input type="time" value={edit @typed.times.from}/></label>
      <label>"To" <input type="time" value={edit @typed.times.to}/></label>
      <small class="muted">"{editor.zone} time"</small>
    </div>
    <label>
      "Faintest stars"
      <input
        aria-label="Faintest stars"
        aria-describedby="deep-hint"
        inputmode="decimal"
        placeholder="Magnitude"
        value={edit @typed.faintest}
      />
      <small id="deep-hint">"A deep sweep reaches magnitude {editor.deep_limit}."</small>
    </label>
    <label>
      <input type="checkbox" checked={edit @typed.had_haze}/>"Haze or cloud got in the way"
    </label>
    <label>"Notes" <textarea value={edit @typed.notes}></textarea></label>
    match @reading {
      :ready(session) => <Verdict session={session}/>
      :mistaken(mistake) => if @has_tried { <p class="danger" role="alert">{mistake.advice}</p> }
    }
    <footer>
      <button class="primary">"Save session"</button>
      <button type="button" class="ghost" on.click={editor.discard()}>"Discard"</button>
    </footer>
  </form>
}

view Marks(times: Times) {
  fn mark_suggested() {
    suggested = editor.suggested_during(times) catch mistake { return toasts.show(mistake.advice) }
    if suggested.is_empty() { toasts.show("Nothing was suggested between those times.") }
    brush.mark_only(suggested)
  }

  <p class="marks">
    if brush.marked.is_empty() {
      "Drag over the chart, or "
      <button type="button" class="link" on.click={mark_suggested()}>
        "mark what was suggested"
      </button>
      " for the times below."
    } else {
      "{words.patch_count(brush.marked.size)} marked. Drag from a mark to rub out."
    }
  </p>
}

view Verdict(session: Session) {
  live shared = session.minutes_shared(notebook.own)
  live out_of_sight = draft.count_out_of_sight(session, observer.place)

  <div class="verdict" role="status">
    <p>
      "{words.duration(session.span.length())}. "
      match session.depth() {
        :deep => "This counts as a deep sweep."
        :hazy => "This is a hazy sweep, so its patches will still count as unseen."
      }
    </p>
    if @shared > 0 {
      <p class="warning">
        "It overlaps your log by {words.duration(@shared)}, which will count once."
      </p>
    }
    if @out_of_sight > 0 {
      <p class="warning">
        "At that time, {words.patch_count(@out_of_sight)} lay mostly below the horizon "
        if observer.place.obstacles.is_empty() { "here." } else { "or behind an obstacle here." }
      </p>
    }
  </div>
}
