import locale
import ../rules/sessions
import ../rules/spans
import ../state/notebook
import ../state/outlook
import ./words

pub view Totals() {
  live lifetime = sessions.minutes_searched(notebook.shown, spans.all_time)

  <dl class="totals">
    <div><dt>"Lifetime search"</dt><dd>{words.duration(@lifetime)}</dd></div>
    <div><dt>"Sessions"</dt><dd>{notebook.shown.size.with_commas()}</dd></div>
    <div>
      <dt>"Sky swept deep, 30 days"</dt>
      <dd>{locale.percent(outlook.swept.share_swept_lately(), decimals: 1)}</dd>
    </div>
  </dl>
}
