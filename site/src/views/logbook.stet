import fields
import icons { Icon }
import locale
import time { Date }
import extra/data_table { DataTable, Query, column }
import widgets/toasts
import ../rules/sessions { Depth, Magnitude, Session }
import ../state/editor
import ../state/notebook
import ../state/site_clock
import ./backup_buttons { BackupButtons }
import ./monthly_hours { MonthlyHours }
import ./words

data Row {
  id: Text,
  date: Date,
  times: Text,
  minutes: Int,
  patch_count: Int,
  faintest: Magnitude,
  depth: Depth,
  notes: Text,
}

pub Row is fields.Fields

fn row_of(session: Session) -> Row {
  Row {
    id: session.id,
    date: site_clock.date_of(session.span.start),
    times: words.times(session.span),
    minutes: session.span.length(),
    patch_count: session.patches.size,
    faintest: session.faintest,
    depth: session.depth(),
    notes: session.notes,
  }
}

fn correct(id: Str) {
  editor.open_existing(notebook.find(id) else return)
  Window.focus("session-date")
}

action delete(id: Text) {
  overlap if running

  session = notebook.find(id) else return
  notebook.remove(id)
  message = "Deleted the session of {words.date(session.span.start)}."
  if not await toasts.show_with_button(message, "Undo") { return }
  if not notebook.add(session) {
    toasts.show("That session is back already, so nothing was changed.")
  }
}

pub view Logbook() {
  var query = Query { page_size: 10 }
  live columns = [
    column("date", "Date"),
    column("times", "Time"),
    column("minutes", "Length"),
    column("patch_count", "Patches"),
    column("faintest", "Faintest"),
    column("depth", "Sweep", filter: true),
    column("notes", "Notes", sortable: false, cell_class: "wrap"),
    data_table.actions_column("Actions", width: 96),
  ]
  live rows = notebook.shown.map(session => row_of(session))
  live table = data_table.table(
    @rows,
    row => row.id,
    @columns,
    @query,
    default_sort: "-date,-times",
    on.query: @query = value,
  )

  <section class="panel" aria-label="Logbook">
    <div class="row"><h2>"Logbook"</h2><BackupButtons/></div>
    if @rows.is_empty() {
      <p class="empty">
        "Nothing is logged yet. After your next sweep, drag over the patches that you covered."
      </p>
    } else {
      <MonthlyHours/>
      <DataTable table={@table} label="Sessions">
        view cell(row, field) {
          match field {
            "date" => "{locale.date(row.date)}"
            "minutes" => "{words.duration(row.minutes)}"
            "depth" => <span class="badge" class.success={row.depth == :deep}>
              {row.depth.label}
            </span>
            "actions" => if not notebook.is_sample { <RowButtons row={row}/> }
            else => "{@table.cell_text(row, field)}"
          }
        }
      </DataTable>
    }
  </section>
}

// These wait for the open form, so that a stray click can't throw away what's in it.
view RowButtons(row: Row) {
  <button
    class="icon small ghost"
    aria-label="Correct {row.date} {row.times}"
    disabled={editor.is_open}
    on.click={correct(row.id)}
  >
    <Icon name={icons.pencil}/>
  </button>
  <button
    class="icon small ghost"
    aria-label="Delete {row.date} {row.times}"
    disabled={editor.is_open}
    on.click={delete(row.id)}
  >
    <Icon name={icons.trash}/>
  </button>
}
