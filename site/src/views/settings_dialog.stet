import browser
import icons { Icon }
import locale
import text_search
import widgets/combobox { Combobox }
import widgets/dialog { Dialog }
import ../rules/obstacles
import ../rules/settings { Settings }
import ../rules/settings_draft { SettingsDraft }
import ../rules/towns { Town }
import ../state/observer
import ../state/site_clock
import ./obstacle_fields { ObstacleFields }

pub view SettingsDialog(on.close) {
  var draft = SettingsDraft(observer.chosen)
  var entries = obstacles.entries_for(observer.place.obstacles)
  live is_zone_known = site_clock.is_known_zone(@draft.meant().zone)

  fn save() {
    if not @is_zone_known { return Window.focus("zone") }
    skyline = obstacles.from_entries(@entries) else return obstacle_fields.focus_mistake(@entries)
    if observer.choose(@draft.to_settings(skyline), @draft.original) { on.close() }
  }

  <Dialog aria-label="Site and habits" on.close={on.close()}>
    <form on.submit={save()}>
      <h2>"Your site"</h2>
      <SiteFields draft={edit @draft}/>
      if @draft.is_only_renamed() {
        <p class="warning" role="status">
          "Your site hasn't moved. To move it, pick a town or type its position."
        </p>
      }
      if not @is_zone_known {
        <p class="danger" role="alert">"Name a time zone such as Asia/Tokyo."</p>
      }
      <h2>"Your skyline"</h2>
      <ObstacleFields horizon={@draft.typed.place.horizon} entries={edit @entries}/>
      <h2>"How you sweep"</h2>
      <HabitFields typed={edit @draft.typed}/>
      if observer.chosen != @draft.original {
        <p class="danger" role="alert">
          "Your settings were changed in another tab. Cancel, and open this again."
        </p>
      }
      <footer>
        <button class="primary">"Save settings"</button>
        <button type="button" class="ghost" on.click={on.close()}>"Cancel"</button>
      </footer>
    </form>
  </Dialog>
}

view SiteFields(edit draft: SettingsDraft) {
  var is_refused = false
  live search: Text = if @draft.typed.site_name == observer.chosen.site_name {
    ""
  } else {
    @draft.typed.site_name
  }

  live matches = Town.all.filter(town => text_search.contains(town.label, @search))

  fn locate() {
    @is_refused = false
    @draft.note_placed_by_hand()
    found = await navigator.geolocation.current_position() catch _ {
      @is_refused = true
      return
    }

    (latitude, longitude) = (found.coords.latitude.round_to(2), found.coords.longitude.round_to(2))
    @draft.take_device_position(latitude, longitude, locale.zone_name() else "UTC")
  }

  <div class="pair">
    <div>
      <Combobox
        aria-label="Site name"
        placeholder="A town, or any name"
        text={@draft.typed.site_name}
        options={@matches}
        on.input={@draft.typed.site_name = value}
        on.pick={@draft.pick(value)}
      >
        view row(town) { {town.label} }
      </Combobox>
    </div>
    <button type="button" on.click={await locate()}>
      <Icon name={icons.locate_fixed}/>"Find me"
    </button>
    if @is_refused {
      <small class="danger" role="alert">
        "This device wouldn't say where it is. Type it in below."
      </small>
    }
  </div>
  <div class="pair">
    <label>
      "Latitude, ° north"
      <input
        required
        value={edit @draft.typed.place.latitude}
        on.input={@draft.note_placed_by_hand()}
      />
    </label>
    <label>
      "Longitude, ° east"
      <input
        required
        value={edit @draft.typed.place.longitude}
        on.input={@draft.note_placed_by_hand()}
      />
    </label>
    <small class="muted">"South and west are negative."</small>
  </div>
  <div class="pair">
    <label>
      "Time zone"
      <input id="zone" value={edit @draft.typed.zone} on.input={@draft.note_placed_by_hand()}/>
    </label>
    <label>
      "Horizon height, °"
      <input required inputmode="numeric" value={edit @draft.typed.place.horizon}/>
    </label>
  </div>
}

view HabitFields(edit typed: Settings) {
  <div class="pair">
    <label>
      "Patches a morning" <input required inputmode="numeric" value={edit @typed.pace.patch_count}/>
    </label>
    <label>
      "Minutes a patch" <input required inputmode="numeric" value={edit @typed.pace.minutes_each}/>
    </label>
  </div>
  <div class="pair">
    <label>
      "Sun below horizon, °"
      <input required inputmode="numeric" value={edit @typed.place.sun_depth}/>
    </label>
    <label>
      "Deep magnitude" <input required inputmode="decimal" value={edit @typed.deep_limit}/>
    </label>
    <small class="muted">
      "The sky is fully dark with the Sun 18° down. A sweep is deep if it reaches stars of this "
      "magnitude. Sessions that you've logged keep the standard that they had."
    </small>
  </div>
}
