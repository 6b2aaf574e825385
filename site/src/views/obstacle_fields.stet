// The part of the settings where obstacles are added, changed and removed.
import icons { Icon }
import ../rules/observatory { Horizon }
import ../rules/obstacles { Entry }
import ./skyline { Skyline }

pub fn focus_mistake(entries: [Entry]) {
  entry = entries.first_where(it => it.mistake() is not none) else return
  Window.focus("obstacle-{entry.id}-to")
}

pub view ObstacleFields(horizon: Horizon, edit entries: List<Entry>) {
  var next_id = @entries.size
  live complete = @entries.filter_map(entry => some(entry.to_obstacle() catch _ { return none }))
  live is_full = @entries.size >= obstacles.most

  fn add() {
    @entries.push(Entry { id: @next_id })
    Window.focus("obstacle-{@next_id}-name")
    @next_id += 1
  }

  <div class="obstacles" tabindex="-1">
    <Skyline horizon={horizon} standing={@complete}/>
    <small class="muted">
      "An obstacle hides the sky from the ground up to its height, clockwise from one bearing to "
      "the other. Bearings run from true north through east, and a compass in Japan is about 8° out."
    </small>
    for i, entry in @entries {
      <EntryFields
        number={i + 1}
        entry={edit @entries[i]}
        on.remove={@entries.retain(other => other.id != entry.id)}
      />
    }
    <div class="row">
      <button type="button" disabled={@is_full} on.click={add()}>
        <Icon name={icons.plus}/>"Add an obstacle"
      </button>
      if @is_full {
        <small class="muted">"You can have up to {obstacles.most}."</small>
      }
    </div>
  </div>
}

view EntryFields(number: Int, edit entry: Entry, on.remove) {
  <div class="obstacle" role="group" aria-label="Obstacle {number}">
    <label class="name">
      "Name" <input id="obstacle-{@entry.id}-name" placeholder="Obstacle" value={edit @entry.name}/>
    </label>
    <label>"From, °" <input required inputmode="numeric" value={edit @entry.from}/></label>
    <label>
      "To, °"
      <input id="obstacle-{@entry.id}-to" required inputmode="numeric" value={edit @entry.to}/>
    </label>
    <label>"Height, °" <input required inputmode="numeric" value={edit @entry.height}/></label>
    <button
      type="button"
      class="ghost icon"
      aria-label="Remove obstacle {number}"
      on.click={on.remove()}
    >
      <Icon name={icons.trash_2}/>
    </button>
    if @entry.mistake() is some(mistake) {
      <small class="warning" role="status">{mistake.advice}</small>
    }
  </div>
}
