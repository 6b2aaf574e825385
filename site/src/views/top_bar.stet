import icons { Icon }
import ../state/editor
import ../state/observer
import ./red_light { RedLightButton }
import ./settings_dialog { SettingsDialog }

fn log_session() {
  editor.open_new()
  Window.focus("chart")
}

pub view TopBar() {
  var is_choosing = false
  live latitude = observer.place.latitude

  <header class="row">
    <h1><img src="/comet.svg" alt=""/>"Comet Sweep Notebook"</h1>
    <button
      id="site"
      class="ghost"
      data-tip="Change your site and habits"
      on.click={@is_choosing = true}
    >
      <Icon name={icons.map_pin}/>
      <span class="name">{observer.chosen.site_name}</span>
      <span class="muted wide-only">
        "{@latitude.abs().to_fixed(1)}°{if @latitude < 0.0 { "S" } else { "N" }}"
      </span>
    </button>
    <RedLightButton/>
    <button class="primary" disabled={editor.is_open} on.click={log_session()}>
      <Icon name={icons.pencil_line}/>"Log a session"
    </button>
  </header>
  if @is_choosing { <SettingsDialog on.close={@is_choosing = false}/> }
}
