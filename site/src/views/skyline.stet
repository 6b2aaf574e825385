// The whole skyline, from north round to north.
import ../drawing/panorama { ground, width, y_of }
import ../drawing/shapes
import ../drawing/vista { Compass }
import ../rules/observatory { Horizon }
import ../rules/obstacles { Obstacle }

pub view Skyline(horizon: Horizon, standing: [Obstacle]) {
  <svg
    id="skyline"
    viewBox="-24 0 {width + 35.0} {ground + 29.0}"
    role="img"
    aria-label="Your skyline"
  >
    <rect class="sky" width={width} height={ground}/>
    for altitude in [30, 60, 90] {
      <path class="rule" d="M0 {y_of(altitude)}H{width}"/>
      <text class="altitude" x="-3" y={y_of(altitude) + 4.0}>"{altitude}°"</text>
    }
    for i, obstacle in standing key i {
      for part, (from, to) in panorama.parts(obstacle) key part {
        top = y_of(obstacle.height)
        <rect class="block" x={from} y={top} width={to - from} height={ground - top}/>
      }
    }
    <rect class="hills" y={y_of(horizon)} width={width} height={ground - y_of(horizon)}/>
    for i, label in panorama.labels(standing) key i {
      <path class="leader" d={shapes.line([label.at, label.target])}/>
      <text class="name" x={label.at.x} y={label.at.y}>{label.text}</text>
    }
    for bearing in 0..=360 by 45 {
      <text class="compass" x={bearing} y={ground + 13.0}>
        {Compass.nearest(F64(bearing)).label}
      </text>
      <text x={bearing} y={ground + 26.0}>{bearing}</text>
    }
  </svg>
}
