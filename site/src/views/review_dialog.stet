import fields
import extra/data_table { Column, Query, column }
import widgets/dialog { Dialog }
import ../rules/conflicts { Conflict }
import ../rules/sessions { Session }
import ../state/review
import ./words

data Row { id: Text, conflict: Conflict }

pub Row is fields.Fields

fn drawn_column(field: Str, label: Str, cell_class: HtmlName) -> Column {
  column(field, label, sortable: false, cell_class: cell_class, has_data: false)
}

pub view ReviewDialog() {
  var query = Query { page_size: 10 }
  live columns = [
    drawn_column("aspects", "What differs", "wrap"),
    drawn_column("mine", "Mine", "wrap"),
    drawn_column("theirs", "The backup's", "wrap"),
    drawn_column("choice", "Your choice", "wrap choice"),
  ]
  live rows = review.listed.map(conflict => Row { id: conflict.mine.id, conflict })
  live table = data_table.table(@rows, row => row.id, @columns, @query, on.query: @query = value)

  <Dialog class="review" aria-label="Sessions that differ" on.close={review.close()}>
    <h2 tabindex="-1" autofocus>"Sessions that differ"</h2>
    <p class="muted">"Your own version stands unless you take the backup's, which replaces it."</p>
    <data_table.Table table={@table} label="Both versions of each session">
      view cell(row, field) {
        conflict = row.conflict
        match field {
          "mine" => <Version session={conflict.mine} other={conflict.theirs}/>
          "theirs" => <Version session={conflict.theirs} other={conflict.mine}/>
          "choice" => <Choice conflict={conflict}/>
          else => <p class="aspects">
            "Differs in: {conflict.aspects().map(it => it.label).join(", ")}"
          </p>
        }
      }
    </data_table.Table>
    if @table.page_count > 1 { <data_table.Footer table={@table}/> }
    <footer><button on.click={review.close()}>"Close"</button></footer>
  </Dialog>
}

// It names the patches that the other version lacks.
view Version(session: Session, other: Session) {
  <div class="version">
    <p>
      <strong>
        "{words.date(session.span.start)} "<span>{words.times(session.span)}</span>" "
      </strong>
      <span class="badge" class.success={session.depth() == :deep}>{session.depth().label}</span>
    </p>
    <p>
      "{words.patch_count(session.patches.size)}"
      for i, patch in session.patches_beyond(other) key i {
        if i == 0 { ", with " } else { ", " }
        <span>{patch.name()}</span>
      }
    </p>
    <p>
      "Faintest stars {session.faintest}, deep at {session.deep_limit}, "
      if session.had_haze { "haze" } else { "no haze" }
    </p>
    if not session.notes.is_empty() { <p class="notes">{session.notes}</p> }
  </div>
}

view Choice(conflict: Conflict) {
  <div class="row" tabindex="-1" aria-live="polite">
    if review.outcomes.get(conflict.mine.id) is some(outcome) {
      <p class="outcome" class.danger={outcome.is_refusal}>{outcome.message}</p>
    } else {
      <button class="small" on.click={review.keep_mine(conflict)}>"Keep mine"</button>
      <button class="small" on.click={review.take_theirs(conflict)}>"Take the backup's"</button>
    }
  </div>
}
