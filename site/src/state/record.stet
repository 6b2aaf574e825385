// The record of what was suggested. It follows the next dawn's order, whichever morning is shown.
import storage
import ../rules/patches { Patch }
import ../rules/recorded_turns { RecordedTurn }
import ../rules/spans { Minute, Span }
import ./notebook
import ./recheck
import ./site_clock

// The observer didn't ask for this to be saved, so a failure isn't worth a notice.
live saved = storage.slot("suggested", List<RecordedTurn>(), shows_notice: false)

task note_the_order {
  run while not notebook.is_loading
  restart on recheck.next_order

  site_clock.catch_up()
  now = site_clock.now
  shown = recorded_turns.turns_of(recheck.next_order, now)
  @saved.change(turns => turns = recorded_turns.updated(turns, shown, now))
}

pub fn patches_during(span: Span) -> List<Patch> {
  recorded_turns.patches_during(@saved.value, span)
}

// The next morning's turns that the observer had had by then.
pub fn had_by(time: Minute) -> List<RecordedTurn> {
  recorded_turns.had_by(@saved.value, site_clock.next_morning, time)
}

pub fn read_again() { @saved.read_again() }
