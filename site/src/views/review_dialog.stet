import fields
import extra/data_table { Query, column }
import widgets/dialog { Dialog }
import ../rules/conflicts { Conflict }
import ../rules/sessions { Session }
import ../state/review
import ./words

data Row { id: Text, conflict: Conflict }

pub Row is fields.Fields

pub view ReviewDialog() {
  var query = Query { page_size: 10 }
  live columns = [("aspects", "What differs"), ("mine", "Mine"), ("theirs", "The backup's")].map(
    ((field, label)) => column(field, label, sortable: false, cell_class: "wrap", has_data: false)
  )
  live rows = review.listed.map(conflict => Row { id: conflict.mine.id, conflict })
  live table = data_table.table(@rows, row => row.id, @columns, @query, on.query: @query = value)

  <Dialog class="review" aria-label="Sessions that differ" on.close={review.close()}>
    <h2 tabindex="-1" autofocus>"Sessions that differ"</h2>
    <data_table.Table table={@table} label="Both versions of each session">
      view cell(row, field) {
        conflict = row.conflict
        match field {
          "mine" => <Version session={conflict.mine} other={conflict.theirs}/>
          "theirs" => <Version session={conflict.theirs} other={conflict.mine}/>
          else => <p class="aspects">
            "Differs in: {conflict.aspects().map(it => it.label).join(", ")}"
          </p>
        }
      }
    </data_table.Table>
    if @table.page_count > 1 { <data_table.Footer table={@table}/> }
    <footer><button on.click={review.close()}>"Close"</button></footer>
  </Dialog>
}

view Version(session: Session, other: Session) {
  live only_here = session.patches_beyond(other).map(patch => patch.name())

  <div class="version">
    <p>
      <strong>
        "{words.date(session.span.start)} "<span>{words.times(session.span)}</span>" "
      </strong>
      <span class="badge" class.success={session.depth() == :deep}>{session.depth().label}</span>
    </p>
    <p>
      "{words.patch_count(session.patches.size)}"
      if not @only_here.is_empty() { ", with {@only_here.join(", ")}" }
    </p>
    <p>
      "Faintest stars {session.faintest}, deep at {session.deep_limit}, "
      if session.had_haze { "haze" } else { "no haze" }
    </p>
    if not session.notes.is_empty() { <p class="notes">{session.notes}</p> }
  </div>
}
