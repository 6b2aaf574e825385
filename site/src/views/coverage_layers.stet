// The parts of the chart that show what has been swept and what's new, and the key to them.
import ../drawing/chart { Frame, cell_height, cell_width }
import ../rules/coverage { Age }
import ../rules/patches { Patch }
import ../state/observer
import ../state/outlook
import ../state/site_clock

pub view PatchBox(frame: Frame, patch: Patch, inset: F64 = 0.5, ...rect) {
  live corner = frame.corner(patch)

  <rect
    data-patch={patch.name()}
    x={@corner.x + inset}
    y={@corner.y + inset}
    width={cell_width - 2.0 * inset}
    height={cell_height - 2.0 * inset}
    rx="2"
    ...
  />
}

pub view SweptPatches(frame: Frame) {
  <pattern
    id="haze"
    width="5"
    height="5"
    patternUnits="userSpaceOnUse"
    patternTransform="rotate(45)"
  >
    <rect width="1.2" height="5" fill="#c8d0e655"/>
  </pattern>
  for i, patch in patches.all key i {
    <PatchBox frame={frame} patch={patch} class="age-{outlook.swept.age(patch).name}"/>
    if outlook.swept.hazy_look(patch) is not none {
      <PatchBox frame={frame} patch={patch} class="hazy"/>
    }
  }
}

pub view EmergingPatches(frame: Frame) {
  for patch in outlook.emerging key patch.name() {
    <PatchBox frame={frame} patch={patch} inset={2.0} class="emerging"/>
  }
}

pub view Legend() {
  <ul class="legend" aria-label="Key to the chart">
    <li>"Swept deep within"</li>
    for age in Age.all {
      <li><i class="age-{age.name}"></i>{age.label}</li>
    }
    <li><i class="hazy"></i>"last look was hazy"</li>
    <li><i class="emerging"></i>"out of the twilight"</li>
    <li><i class="horizon"></i>"your horizon at {site_clock.text(outlook.shown_time)}"</li>
    if not observer.place.obstacles.is_empty() {
      <li><i class="behind"></i>"behind an obstacle"</li>
    }
  </ul>
}
