// The morning that's being planned, and what follows from it.
import storage
import ../rules/coverage { Coverage }
import ../rules/mornings { Emergence, Morning }
import ../rules/order { Order, Recheck, Refusal }
import ../rules/patches { Patch }
import ../rules/plan { History, Stop }
import ../rules/rechecks { Rechecks }
import ../rules/recorded_turns { RecordedTurn }
import ../rules/spans { Minute, Span }
import ./notebook
import ./observer
import ./site_clock

pub var days_ahead = 0
var picked: Stop? = none

// The latest choice of a recheck, if it was refused.
var declined: Recheck? = none

pub live morning = site_clock.next_morning.plus_days(observer.place, @days_ahead)

// The Sun can be lowest a little before the clock's midnight, so the date is read later on.
pub live date = site_clock.date_of(@morning.midnight + 6 * 60)

pub live swept = Coverage(notebook.shown, @morning.end())

live next_emergences = emergences_on(site_clock.next_morning)
pub live emergences = if @days_ahead == 0 { @next_emergences } else { emergences_on(@morning) }

pub live emerging = @emergences.filter(it => it.is_out()).map(it => it.patch)

live last_turn = Span {
  start: @morning.end() - observer.chosen.pace.minutes_each,
  end: @morning.end(),
}

pub live in_reach = patches.all.filter(it => plan.is_observable(observer.place, it, @last_turn))

// The recheck and the record are for the next dawn, whichever morning is shown.
live usual = plan_for(
  site_clock.next_morning,
  History.before(site_clock.next_morning, notebook.shown, @next_emergences),
)

live saved_rechecks = storage.slot<Rechecks?>("recheck", none)
live rechecks = (@saved_rechecks.value else Rechecks {}).on(site_clock.next_morning)
pub live recheck: Recheck? = @rechecks.chosen

live next_order = @rechecks.fit(@usual)

pub live stops: List<Stop> = if @days_ahead == 0 {
  @next_order.stops
} else {
  plan_for(@morning, History.before(@morning, notebook.shown, @emergences)).stops
}

// Why the chosen recheck isn't in the order, and why the latest choice was refused.
pub live refusals: List<(Patch, Refusal)> = {
  (left_out, refused) = (why_left_out(), why_declined())
  [left_out, if refused == left_out { none } else { refused }].filter_map(it => it)
}

// Unless a stop is picked, the page follows the clock, and otherwise shows the sky nearest dawn.
pub live shown_stop: Stop? = @stops.first_where(stop => @picked == stop)
  else @stops.last_where(stop => stop.span.start <= site_clock.now)
  else @stops.last()

pub live shown_time: Minute = @shown_stop?.span.start else @morning.end()

// The observer didn't ask for this to be saved, so a failure isn't worth a notice.
live record = storage.slot("suggested", List<RecordedTurn>(), shows_notice: false)

task note_the_order {
  run while not notebook.is_loading
  restart on @next_order

  site_clock.catch_up()
  now = site_clock.now
  shown = recorded_turns.turns_of(@next_order, now)
  @record.change(turns => turns = recorded_turns.updated(turns, shown, now))
}

pub fn suggested_during(span: Span) -> List<Patch> {
  recorded_turns.patches_during(@record.value, span)
}

fn emergences_on(chosen: Morning) -> List<Emergence> {
  mornings.emergences(observer.place, chosen, observer.chosen.pace.minutes_each)
}

fn plan_for(chosen: Morning, history: History) -> Order {
  // The skyline and the Sun's depth that each stop keeps to are the ones in the settings.
  spec own = observer.chosen.place
  claim every stop in result.stops {
    every time in stop.span.start..=stop.span.end {
      own.lowest_altitude(stop.patch, time) > F64(own.horizon)
        and own.sun_altitude(time) <= -F64(own.sun_depth)
        and every obstacle in own.obstacles { not own.is_behind(obstacle, stop.patch, time) }
    }
  }

  // All else that's proved of `suggest` holds for the settings too, so no turn is wasted.
  claim result.stops == plan.suggest(own, chosen, observer.chosen.pace, history)

  // A recheck is fitted in by the same settings.
  claim identical(result.place, own)
    and result.turns == observer.chosen.pace.turns_on(chosen)
    and result.pace == observer.chosen.pace

  Order(observer.place, chosen, observer.chosen.pace, history)
}

fn had_by(time: Minute) -> List<RecordedTurn> {
  recorded_turns.had_by(@record.value, site_clock.next_morning, time)
}

fn why_declined() -> (Patch, Refusal)? {
  choice = try @declined
  if not choice.is_for(site_clock.next_morning) { return none }
  _ = @rechecks.choosing(choice, @usual, had_by(choice.chosen_at)) catch why {
    return (choice.patch, why)
  }

  none
}

fn why_left_out() -> (Patch, Refusal)? { (try @recheck?.patch, try @rechecks.why_left_out(@usual)) }

// A tab that has just woken may not know the time, or what another tab has chosen.
fn catch_up() {
  site_clock.catch_up()
  @saved_rechecks.read_again()
  @record.read_again()
}

// A choice that's refused leaves the order as it was, with any recheck that it had.
pub fn choose_recheck(patch: Patch) {
  claim never uses notebook.save
  claim never uses notebook.remove
  claim never uses notebook.put_sample_away

  catch_up()
  choice = Recheck { patch, chosen_at: site_clock.now, midnight: site_clock.next_morning.midnight }
  changed = @rechecks.choosing(choice, @usual, had_by(site_clock.now)) catch _ {
    @declined = choice
    return
  }

  @declined = none
  @saved_rechecks.set(changed)
}

pub fn clear_recheck() {
  claim never uses notebook.save
  claim never uses notebook.remove
  claim never uses notebook.put_sample_away

  catch_up()
  @declined = none
  @saved_rechecks.set(@rechecks.cleared(@usual, had_by(site_clock.now)))
}

// When the stop was chosen, if it's a recheck.
fn asked_at(stop: Stop) -> Minute? {
  if @days_ahead > 0 { return none }
  @rechecks.all()
    .last_where(it => it.patch == stop.patch and it.chosen_at < stop.span.start)?.chosen_at
}

pub fn is_recheck(stop: Stop) -> Bool { asked_at(stop) is not none }

pub fn show(stop: Stop) { @picked = stop }

pub fn is_done(stop: Stop) -> Bool {
  // The sweep that found the smudge may be this morning's, and it isn't the second look.
  @swept.is_swept_after(stop.patch, max(asked_at(stop) else @morning.midnight, @morning.midnight))
}

pub fn look_ahead(days: Int) { @days_ahead = max(days, 0) }
