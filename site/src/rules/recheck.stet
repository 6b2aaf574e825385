// A patch that the observer wants another look at, and how it's fitted into the usual order.
import json { Json }
import ./mornings { Morning }
import ./observatory { Observatory }
import ./patches { Patch }
import ./plan { Stop }
import ./priority
import ./spans { Minute, Span, minutes_per_day }

// `midnight` names the morning that it's for.
pub data Recheck is Json { patch: Patch, chosen_at: Minute, midnight: Minute }

// The last two differ only while another recheck has moved the patch, or has taken its turn.
pub type Refusal = no_turn_left | turn_has_begun | usual_turn_has_begun

// Midnight moves with the site, so it's for the morning whose midnight is nearest.
pub fn Recheck.is_for(self, morning: Morning) -> Bool {
  morning.midnight - minutes_per_day / 2 <= @midnight < morning.midnight + minutes_per_day / 2
}

// Whether the patch has a turn in this order that had begun when it was chosen.
pub fn Recheck.has_begun_in(self, order: [Stop]) -> Bool {
  order.any(stop => stop.patch == @patch and stop.span.start <= @chosen_at)
}

// The order with the patch in it. `turns` are all of the morning's, including any that are empty.
pub fn Recheck.fit(self, usual: [Stop], turns: [Span], place: Observatory) -> List<Stop> {
  if @has_begun_in(usual) { fail Refusal.usual_turn_has_begun }
  own = usual.first_where(stop => stop.patch == @patch)?.span
  taken =
    turns.first_where(turn => @can_take(turn, own, usual, place)) else fail Refusal.no_turn_left

  turns.filter_map(turn => {
    if turn == taken { return Stop { patch: @patch, span: turn } }
    Stop { patch: try patch_at(usual, if own == turn { taken } else { turn }), span: turn }
  })
}

fn Recheck.can_take(self, turn: Span, own: Span?, usual: [Stop], place: Observatory) -> Bool {
  if turn.start <= @chosen_at or not plan.is_observable(place, @patch, turn) { return false }
  if own == turn { return true }

  // The other patch in a trade is an ordinary stop, so the Moon still counts for it.
  (some(later), some(other)) = (own, patch_at(usual, turn)) else return true
  plan.is_observable(place, other, later)
    and not priority.is_in_moon_glare(place, other, later.start)
}

fn patch_at(order: [Stop], turn: Span) -> Patch? {
  order.first_where(stop => stop.span == turn)?.patch
}
