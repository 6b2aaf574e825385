// What the observer will see on looking up from the eyepiece, at one stop of the plan.
import ../drawing/shapes { Point }
import ../drawing/vista { Camera, Compass, ground, height, width }
import ../rules/patches { Patch }
import ../rules/plan { Stop }
import ../rules/sky { Direction, Position }
import ../rules/spans { Minute }
import ../rules/stars
import ../state/observer
import ../state/outlook
import ../state/site_clock
import ./route { Marker }
import ./words

data Scene { camera: Camera, time: Minute }

// It's none for a position that's behind the observer.
fn Scene.locate(self, position: Position) -> Point? {
  direction = observer.place.direction(position, @time)
  if @camera.sees(direction) { @camera.locate(direction) } else { none }
}

fn Scene.trace(self, positions: [Position]) -> Text {
  points = positions.filter_map(position => @locate(position))
  if points.size == positions.size { shapes.line(points) } else { "" }
}

fn border(patch: Patch) -> List<Position> {
  south = [0.0, 0.5, 1.0].map(east => patch.point(east, 0.0))
  north = [1.0, 0.5, 0.0].map(east => patch.point(east, 1.0))
  south + north + [south[0]]
}

pub view Outdoors(stop: Stop) {
  live target = observer.place.direction(stop.patch.center(), stop.span.start)
  live scene = Scene { camera: Camera.facing(@target), time: stop.span.start }

  <figure>
    <svg
      id="outdoors"
      viewBox="0 0 {width} {height}"
      role="img"
      aria-label="The view from your site"
    >
      <Twilight scene={@scene}/>
      <Stars scene={@scene} named={stars.landmark(stop.patch.center())}/>
      for index, other in outlook.stops key index {
        at = @scene.locate(other.patch.center()) else continue
        <path class="patch" class.shown={other == stop} d={@scene.trace(border(other.patch))}/>
        <Marker at={at} number={index + 1} is_shown={other == stop}/>
      }
      <Land camera={@scene.camera}/>
    </svg>
    <figcaption>
      "At {site_clock.text(stop.span.start)}, look {@target.altitude.to_fixed(0)}° up "
      "in the {Compass.nearest(@target.azimuth).name} ({@target.azimuth.to_fixed(0)}°), "
      "{words.landmark(stop.patch)}."
    </figcaption>
  </figure>
}

view Twilight(scene: Scene) {
  <linearGradient id="night" x2="0" y2="1">
    <stop offset="0" stop-color="#070b1e"/>
    <stop offset="1" stop-color="#1f2d5e"/>
  </linearGradient>
  <radialGradient id="twilight">
    <stop offset="0.15" stop-color="#ffb866" stop-opacity="0.95"/>
    <stop offset="0.5" stop-color="#b0608a" stop-opacity="0.4"/>
    <stop offset="1" stop-color="#4a4a9a" stop-opacity="0"/>
  </radialGradient>
  <rect width={width} height={height} fill="url(#night)"/>
  if scene.locate(sky.sun(scene.time)) is some(sun) {
    <ellipse cx={sun.x} cy={sun.y} rx="330" ry="170" fill="url(#twilight)"/>
  }
}

view Stars(scene: Scene, named: Str) {
  <path class="figures" d={stars.strokes.map(stroke => scene.trace(stroke)).join("")}/>
  for i, star in stars.all key i {
    at = scene.locate(star.position) else continue
    <circle class="star" cx={at.x} cy={at.y} r={2.3 - 0.42 * star.magnitude}/>
    if star.is_famous() or star.name == named {
      <text x={at.x - 4.0} y={at.y - 3.0}>{star.name}</text>
    }
  }
}

view Land(camera: Camera) {
  for i, obstacle in observer.place.obstacles key i {
    <path class="obstacle" d={camera.silhouette(obstacle)}/>
  }
  <path class="hills" d={shapes.outline(camera.hills(F64(observer.place.horizon)))}/>
  for point in Compass.all {
    if camera.sees(point.direction()) {
      <text class="compass" x={camera.locate(point.direction()).x} y={ground + 11.0}>
        {point.label}
      </text>
    }
  }
}
