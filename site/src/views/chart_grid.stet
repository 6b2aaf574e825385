// The grid itself, which is marked with a mouse, a finger or the keys.
import ../drawing/chart { Frame, side_margin, top_margin }
import ../drawing/shapes { Point }
import ../rules/patches { Patch }
import ../state/brush
import ../state/editor
import ../state/outlook
import ./chart_layers { Axes, Ground, Stars, SunAndMoon }
import ./coverage_layers { EmergingPatches, PatchBox, SweptPatches }
import ./route { Route }

data Drag { pointer: Int, last: Point }

pub view ChartGrid(frame: Frame) {
  var drag: Drag? = none

  fn point_of(event: PointerEvent) -> Point { frame.from_pixels(event.x, event.y, event.width) }

  fn press(event: PointerEvent) {
    patch = frame.patch_at(point_of(event)) else return
    brush.point_at(patch)
    if event.button != 0 or @drag is not none { return }

    // A finger is for scrolling the page, until a session is being logged.
    if event.touch and not editor.is_open { return }
    @drag = Drag { pointer: event.id, last: point_of(event) }
    brush.begin(patch)
  }

  fn move(event: PointerEvent) {
    point = point_of(event)
    brush.point_at(frame.patch_at(point))
    if @drag is some(held) and held.pointer == event.id {
      for patch in frame.patches_along(held.last, point) { brush.pass_over(patch) }
      @drag = Drag { ..held, last: point }
    }
  }

  fn finish() {
    @drag = none
    brush.finish()
    if not brush.marked.is_empty() { editor.open_new() }
  }

  fn interrupt() {
    @drag = none
    brush.take_back()
  }

  fn move_cursor(east: Int, north: Int) {
    from = brush.pointed else patches.at(frame.middle_hour, patches.band_count / 2)
    band = (from.band + north).clamp(0, patches.band_count - 1)
    brush.point_at(patches.at(from.hour + east, band))
  }

  fn press_key(event: KeyEvent) {
    match event.key {
      "ArrowLeft" => move_cursor(1, 0)
      "ArrowRight" => move_cursor(-1, 0)
      "ArrowUp" => move_cursor(0, 1)
      "ArrowDown" => move_cursor(0, -1)
      "Escape" => interrupt()
      " " | "Enter" => {
        brush.begin(brush.pointed else return)
        finish()
      }
      else => return
    }

    event.prevent_default()
  }

  <svg
    id="chart"
    viewBox="{-side_margin} {-top_margin} {frame.full_width()} {top_margin + chart.height}"
    role="application"
    aria-label="Grid of the sky. The arrow keys move, and Space marks a patch."
    class.marking={editor.is_open}
    tabindex="0"
    on.pointerdown={press(event)}
    on.pointermove={move(event)}
    on.pointerup={if @drag?.pointer == event.id { finish() }}
    on.pointercancel={interrupt()}
    on.pointerleave={if not event.touch { brush.point_at(none) }}
    on.blur={if @drag is not none { finish() }}
    on.keydown={press_key(event)}
  >
    <clipPath id="grid"><rect width={frame.width()} height={chart.height}/></clipPath>
    <g class="layers" clip-path="url(#grid)">
      <SweptPatches frame={frame}/>
      <Stars frame={frame}/>
      <Ground frame={frame} time={outlook.shown_time}/>
      <SunAndMoon frame={frame} time={outlook.shown_time}/>
      <EmergingPatches frame={frame}/>
      for i, patch in brush.marked key i {
        <PatchBox frame={frame} patch={patch} inset={1.0} class="marked"/>
      }
      // The next morning's route could be mistaken for the one that's being logged.
      if not editor.is_open { <Route frame={frame}/> }
      if brush.pointed is some(patch) { <PatchBox frame={frame} patch={patch} class="pointed"/> }
    </g>
    <Axes frame={frame}/>
  </svg>
}
