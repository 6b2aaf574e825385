import ../drawing/chart { Frame }
import ../drawing/shapes { Point }
import ../state/outlook

pub view Route(frame: Frame) {
  <path d={frame.trace(outlook.stops.map(stop => stop.patch.center()))}/>
  for index, stop in outlook.stops key index {
    <Marker
      at={frame.locate(stop.patch.center())}
      number={index + 1}
      is_shown={outlook.shown_stop == stop}
    />
  }
}

pub view Marker(at: Point, number: Int, is_shown: Bool) {
  <g
    class="marker"
    class.shown={is_shown}
    transform="translate({at.x.to_fixed(0)} {at.y.to_fixed(0)})"
  >
    <circle r="9"/>
    <text y="4">"{number}"</text>
  </g>
}
