import browser
import icons { Icon }
import locale
import text_search
import widgets/combobox { Combobox }
import widgets/dialog { Dialog }
import ../rules/obstacles
import ../rules/settings { Settings }
import ../rules/towns { Town }
import ../state/observer
import ../state/site_clock
import ./obstacle_fields { ObstacleFields }

pub view SettingsDialog(on.close) {
  var seen = observer.chosen
  var typed = observer.chosen
  var entries = obstacles.entries_for(observer.place.obstacles)

  // The name that the position and zone in the fields came with. It's none once the observer has
  // typed either, or pressed "Find me".
  var placed_as: Text? = observer.chosen.site_name

  // Typing a town's name counts as picking it.
  live meant: Settings = if @placed_as is some(name)
      and name.trim() != @typed.site_name.trim()
      and towns.named(@typed.site_name) is some(town) {
    @typed.moved_to(town)
  } else {
    @typed
  }

  live is_zone_known = site_clock.is_known_zone(@meant.zone)

  fn save() {
    if not @is_zone_known { return Window.focus("zone") }
    var changed = copy @meant
    changed.place.obstacles =
      obstacles.from_entries(@entries) else return obstacle_fields.focus_mistake(@entries)
    if changed.site_name.is_blank() { changed.site_name = "My site" }
    if observer.choose(changed, @seen) { on.close() }
  }

  <Dialog aria-label="Site and habits" on.close={on.close()}>
    <form on.submit={save()}>
      <h2>"Your site"</h2>
      <SiteFields typed={edit @typed} placed_as={edit @placed_as}/>
      if @meant.is_only_renamed(@seen) {
        <p class="warning" role="status">
          "Your site hasn't moved. To move it, pick a town or type its position."
        </p>
      }
      if not @is_zone_known {
        <p class="danger" role="alert">"Name a time zone such as Asia/Tokyo."</p>
      }
      <h2>"Your skyline"</h2>
      <ObstacleFields horizon={@typed.place.horizon} entries={edit @entries}/>
      <h2>"How you sweep"</h2>
      <HabitFields typed={edit @typed}/>
      if observer.chosen != @seen {
        <p class="danger" role="alert">
          "Your settings were changed in another tab. Cancel, and open this again."
        </p>
      }
      <footer>
        <button class="primary">"Save settings"</button>
        <button type="button" class="ghost" on.click={on.close()}>"Cancel"</button>
      </footer>
    </form>
  </Dialog>
}

view SiteFields(edit typed: Settings, edit placed_as: Text?) {
  var is_refused = false
  live search: Text = if @typed.site_name == observer.chosen.site_name {
    ""
  } else {
    @typed.site_name
  }

  live matches = Town.all.filter(town => text_search.contains(town.label, @search))

  fn pick(town: Town) { (@typed, @placed_as) = (@typed.moved_to(town), town.label) }

  fn locate() {
    (@is_refused, @placed_as) = (false, none)
    found = await navigator.geolocation.current_position() catch _ {
      @is_refused = true
      return
    }

    (@typed.site_name, @typed.zone) = ("My site", locale.zone_name() else "UTC")
    @typed.place.latitude = found.coords.latitude.round_to(2)
    @typed.place.longitude = found.coords.longitude.round_to(2)
  }

  <div class="pair">
    <div>
      <Combobox
        aria-label="Site name"
        placeholder="A town, or any name"
        text={@typed.site_name}
        options={@matches}
        on.input={@typed.site_name = value}
        on.pick={pick(value)}
      >
        view row(town) { {town.label} }
      </Combobox>
    </div>
    <button type="button" on.click={await locate()}>
      <Icon name={icons.locate_fixed}/>"Find me"
    </button>
    if @is_refused {
      <small class="danger" role="alert">
        "This device wouldn't say where it is. Type it in below."
      </small>
    }
  </div>
  <div class="pair">
    <label>
      "Latitude, ° north"
      <input required value={edit @typed.place.latitude} on.input={@placed_as = none}/>
    </label>
    <label>
      "Longitude, ° east"
      <input required value={edit @typed.place.longitude} on.input={@placed_as = none}/>
    </label>
    <small class="muted">"South and west are negative."</small>
  </div>
  <div class="pair">
    <label>
      "Time zone" <input id="zone" value={edit @typed.zone} on.input={@placed_as = none}/>
    </label>
    <label>
      "Horizon height, °" <input required inputmode="numeric" value={edit @typed.place.horizon}/>
    </label>
  </div>
}

view HabitFields(edit typed: Settings) {
  <div class="pair">
    <label>
      "Patches a morning" <input required inputmode="numeric" value={edit @typed.pace.patch_count}/>
    </label>
    <label>
      "Minutes a patch" <input required inputmode="numeric" value={edit @typed.pace.minutes_each}/>
    </label>
  </div>
  <div class="pair">
    <label>
      "Sun below horizon, °"
      <input required inputmode="numeric" value={edit @typed.place.sun_depth}/>
    </label>
    <label>
      "Deep magnitude" <input required inputmode="decimal" value={edit @typed.deep_limit}/>
    </label>
    <small class="muted">
      "The sky is fully dark with the Sun 18° down. A sweep is deep if it reaches stars of this "
      "magnitude. Sessions that you've logged keep the standard that they had."
    </small>
  </div>
}
