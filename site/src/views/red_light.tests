// A page test can't read a color, so test/red_light.py has these scenes photographed, and reads the
// tint from the pictures.
import test_tabs { BrowserTab, css, role }
import ../rules/fixtures { ridge, sweep }
import ../rules/sessions { Session }
import ../steps { open_notebook, restore_sessions, settings_with, store_settings }

with test_tabs

// All but the first have something that's drawn above the page, and so needs a tint of its own.
type Scene = page | town_list | skyline | differing_sessions | storage_notice

fn open_scene(scene: Scene, is_light_on: Bool) -> BrowserTab {
  deep = sweep("2027-02-28 04:00", [])
  tab = open_notebook([deep])
  tab.resize(900, 700)
  if is_light_on { tab.click("Red light") }
  match scene {
    :page => expect tab.is_visible(css("#chart"))
    :town_list => {
      tab.click(css("#site"))
      tab.type("Site name", "Sa")
      expect tab.is_visible(role(:option, "Sapporo"))
    }
    :skyline => {
      store_settings(tab, settings_with([ridge]))
      tab.resize(360, 740)
      tab.click(css("#site"))
      expect tab.is_visible(css("dialog #skyline"))
    }
    :differing_sessions => {
      tab.resize(360, 740)
      restore_sessions(tab, [Session { ..deep, had_haze: true }])
      expect tab.count(css("dialog .version")) == 2 and tab.is_visible(css(".toast"))
    }
    :storage_notice => {
      // Stet draws this notice itself, outside the page's own element.
      tab.set_storage_full(true)
      tab.click("Back up")
      expect tab.is_visible(css("body > [popover]"))
    }
  }

  tab
}

fn photograph(scene: Scene, is_light_on: Bool) {
  light = if is_light_on { "on" } else { "off" }
  open_scene(scene, is_light_on).screenshot("red-light-{light}-{scene.name}")
}
