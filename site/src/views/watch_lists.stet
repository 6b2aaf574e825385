// The patches that are overdue, new, or about to be new.
import locale
import ../rules/mornings { Emergence }
import ../rules/patches { Patch }
import ../state/brush
import ../state/outlook
import ./words

const most_listed = 6

pub view WatchLists() {
  <div class="lists">
    <LongestUnseen/>
    <Emergences
      id="emerged"
      title="Out of the twilight"
      hint="These have cleared your horizon in the last two weeks."
      preposition="Since"
      found={outlook.emergences.filter(it => it.is_out()).reversed()}
    />
    <Emergences
      id="coming"
      title="Next to emerge"
      hint="These will be up before dawn within two weeks."
      preposition="From"
      found={outlook.emergences.filter(it => not it.is_out())}
    />
  </div>
}

view LongestUnseen() {
  live overdue = outlook.swept.longest_unseen(outlook.in_reach)
  live unswept_count = outlook.in_reach.size - @overdue.size

  <section id="unseen" class="panel">
    <hgroup>
      <h2>"Longest unseen"</h2>
      <p>
        if outlook.in_reach.is_empty() {
          "No patch is up in a dark sky."
        } else {
          "Still waiting for a first deep sweep: {@unswept_count} of the "
          "{words.patch_count(outlook.in_reach.size)} up at dawn."
        }
      </p>
    </hgroup>
    if @overdue.is_empty() {
      <p class="empty">"Once you've swept some, the oldest will be listed here."</p>
    }
    <ul>
      for patch in @overdue[..min(@overdue.size, most_listed)] key patch.name() {
        <PatchRow patch={patch} detail={words.unseen(outlook.swept.days_unseen(patch))}/>
      }
    </ul>
  </section>
}

view Emergences(title: Str, hint: Str, preposition: Str, found: [Emergence], ...section) {
  <section class="panel" ...>
    <hgroup><h2>{title}</h2><p>{hint}</p></hgroup>
    if found.is_empty() { <p class="empty">"There are none just now."</p> }
    <ul>
      for emerged in found key emerged.patch.name() {
        date = outlook.date.plus_days(emerged.in_days) else continue
        <PatchRow patch={emerged.patch} detail="{preposition} {locale.date(date, :month_and_day)}"/>
      }
    </ul>
  </section>
}

view PatchRow(patch: Patch, detail: Str) {
  fn show_on_chart() {
    brush.point_at(patch)
    Window.scroll_into_view("sky")
  }

  <li>
    <button class="plain" on.click={show_on_chart()}>
      <strong>{patch.name()}</strong>
      <span class="muted">{words.landmark(patch)}</span>
      <small>{detail}</small>
    </button>
  </li>
}
