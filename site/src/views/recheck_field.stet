// Where a patch is chosen for a second look before the next dawn.
import widgets/combobox { Combobox }
import ../rules/patches { Patch }
import ../rules/rechecks { Refusal }
import ../state/recheck
import ./words

pub view RecheckField() {
  var typed = ""

  fn choose(patch: Patch) {
    @typed = ""
    recheck.choose(patch)
  }

  <div class="recheck" tabindex="-1">
    <label for="recheck">"Patch to recheck"</label>
    <Combobox
      id="recheck"
      placeholder="Pick one, or type 16h +20"
      popup_label="Patches"
      popup_class="patch-choices"
      mode={:auto_highlight}
      text={@typed}
      options={patches.matching(@typed)}
      on.input={@typed = value}
      on.pick={choose(value)}
    >
      view row(patch) { {patch.name()} }
    </Combobox>
    for (patch, why) in recheck.warnings key "{patch.name()} {why.name}" {
      <p class="warning" role="alert">{explanation(patch.name(), why)}</p>
    }
    if recheck.chosen is some(chosen) {
      <p class="row chosen">
        <span>
          <strong>{chosen.patch.name()}</strong>
          ", {words.landmark(chosen.patch)}"
        </span>
        <button class="small end" aria-label="Clear the recheck" on.click={recheck.clear()}>
          "Clear"
        </button>
      </p>
    }
  </div>
}

fn explanation(name: Str, why: Refusal) -> Text {
  match why {
    :no_turn_left =>
      "No turn is left for {name}. It has to be in view for a whole turn before dawn."
    :turn_has_begun => "{name} can't be rechecked, since its turn has already begun."
    :usual_turn_has_begun =>
      "{name} can't be rechecked, since its turn in the usual order has already begun."
  }
}
