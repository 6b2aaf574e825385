// Choosing and clearing a recheck for the next dawn. This and the record import each other, since
// the record notes the order that's made here, and a choice depends on which turns were had.
import storage
import ../rules/order { Order }
import ../rules/patches { Patch }
import ../rules/plan { Stop }
import ../rules/rechecks { Recheck, Rechecks, Refusal }
import ../rules/spans { Minute }
import ./notebook
import ./planner
import ./record
import ./site_clock

// The latest choice, if it was refused.
var refused_choice: Recheck? = none

// What's saved may be left over from an earlier morning.
live saved = storage.slot<Rechecks?>("recheck", none)
live for_next_dawn = (@saved.value else Rechecks {}).on(site_clock.next_morning)

pub live chosen: Recheck? = @for_next_dawn.chosen

// The order for the next dawn, with its rechecks.
pub live next_order: Order = @for_next_dawn.fit(planner.usual_order)

// Why the chosen recheck isn't in the order, and why the latest choice was refused.
pub live warnings: List<(Patch, Refusal)> = {
  (left_out, refused) = (why_left_out(), why_refused())
  [left_out, if refused == left_out { none } else { refused }].filter_map(it => it)
}

// A choice that's refused leaves the order as it was, with any recheck that it had.
pub fn choose(patch: Patch) {
  claim never uses notebook.save
  claim never uses notebook.remove
  claim never uses notebook.put_sample_away

  catch_up()
  choice = Recheck { patch, chosen_at: site_clock.now, midnight: site_clock.next_morning.midnight }
  changed = after_choosing(choice) catch _ {
    @refused_choice = choice
    return
  }

  @refused_choice = none
  @saved.set(changed)
}

pub fn clear() {
  claim never uses notebook.save
  claim never uses notebook.remove
  claim never uses notebook.put_sample_away

  catch_up()
  @refused_choice = none
  @saved.set(@for_next_dawn.cleared(planner.usual_order, record.had_by(site_clock.now)))
}

// When a stop of the next dawn's order was chosen, if it's a recheck.
pub fn time_chosen(stop: Stop) -> Minute? { @for_next_dawn.time_chosen(stop) }

// A tab that has just woken may not know the time, or what another tab has chosen.
fn catch_up() {
  site_clock.catch_up()
  @saved.read_again()
  record.read_again()
}

fn after_choosing(choice: Recheck) -> Rechecks {
  @for_next_dawn.choosing(choice, planner.usual_order, record.had_by(choice.chosen_at))
}

fn why_left_out() -> (Patch, Refusal)? {
  (try @chosen?.patch, try @for_next_dawn.why_left_out(planner.usual_order))
}

// The choice is tried again, since a change of settings may have done away with the reason.
fn why_refused() -> (Patch, Refusal)? {
  choice = try @refused_choice
  if not choice.is_for(site_clock.next_morning) { return none }
  _ = after_choosing(choice) catch why { return (choice.patch, why) }
  none
}
