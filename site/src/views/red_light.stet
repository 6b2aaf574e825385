import icons { Icon }
import storage

// Red light doesn't spoil an eye that has grown used to the dark. style.css does the tinting.
pub view RedLightButton() {
  live is_on = storage.slot("red-light", false)

  <button
    id="red-light"
    class="ghost icon"
    aria-label="Red light"
    aria-pressed={@is_on.value}
    data-tip="Red light, to keep your night vision"
    on.click={@is_on.set(not @is_on.value)}
  >
    <Icon name={icons.flashlight}/>
  </button>
  <svg class="sr-only" aria-hidden="true">
    <filter id="only-red" color-interpolation-filters="sRGB">
      <feColorMatrix values="0.3 0.55 0.1 0 0  0 0 0 0 0  0 0 0 0 0  0 0 0 1 0"/>
    </filter>
  </svg>
}
