// The parts of the chart that come from the sky, and not from the notebook.
import ../drawing/chart { Frame, cell_height, cell_width }
import ../drawing/shapes
import ../rules/patches
import ../rules/sky
import ../rules/spans { Minute }
import ../rules/stars
import ../state/observer

pub view Axes(frame: Frame) {
  <g class="axes">
    for column, hour in frame.hours() key column {
      <path d="M{F64(column + 1) * cell_width} 0v{chart.height}"/>
      <text class="hour" x={F64(column + 1) * cell_width} y="-7">"{hour}h"</text>
    }
    for band in 1..patches.band_count {
      <path d="M0 {F64(band) * cell_height}h{frame.width()}"/>
      <text class="degrees" x="-6" y={chart.height - F64(band) * cell_height + 4.0}>
        {patches.declination_text(band * patches.degrees_per_band - 90)}
      </text>
    }
  </g>
}

pub view Stars(frame: Frame) {
  live figures = stars.strokes.map(stroke => frame.trace(stroke)).join("")
  live ecliptic = List.filled_by(73, step => sky.from_ecliptic(F64(step) * 5.0, 0.0))

  <path class="ecliptic" d={frame.trace(@ecliptic)}/>
  <path class="figures" d={@figures}/>
  for i, star in stars.all key i {
    at = frame.locate(star.position)
    <circle class="star" cx={at.x} cy={at.y} r={2.7 - 0.48 * star.magnitude}/>
    // The bright stars round the Southern Cross are too close together for names.
    if star.is_famous() and star.position.dec > -58.0 {
      <text class="star-name" x={at.x + 5.0} y={at.y - 4.0}>{star.name}</text>
    }
  }
}

pub view Ground(frame: Frame, time: Minute) {
  live sidereal_angle = sky.sidereal_angle(time, observer.place.longitude)
  live horizon = shapes.outline(frame.visible_sky(observer.place, @sidereal_angle))
  live hidden = frame.hidden_sky(observer.place, time)

  <path class="ground" d="M0 0H{frame.width()}V{chart.height}H0Z{@horizon}"/>
  <path class="behind" d={@hidden.area}/>
  <path class="skyline" d={@hidden.edges}/>
  <path class="horizon" d={@horizon}/>
}

pub view SunAndMoon(frame: Frame, time: Minute) {
  live sun = frame.locate(sky.sun(time))
  live moon = frame.locate(sky.moon(time))
  live is_waxing = sky.signed(sky.moon(time).ra - sky.sun(time).ra) > 0.0

  <radialGradient id="sun-glow">
    <stop offset="0" stop-color="#ffb257" stop-opacity="0.6"/>
    <stop offset="0.4" stop-color="#e8705a" stop-opacity="0.22"/>
    <stop offset="1" stop-color="#e8705a" stop-opacity="0"/>
  </radialGradient>
  <g class="sun" transform="translate({@sun.x.to_fixed(0)} {@sun.y.to_fixed(0)})">
    <circle r="100" fill="url(#sun-glow)"/>
    <circle r="7" fill="#ffd98a"/>
    <text y="21">"Sun"</text>
  </g>
  <g class="moon" transform="translate({@moon.x.to_fixed(0)} {@moon.y.to_fixed(0)})">
    <circle r="7"/>
    <path
      d={shapes.crescent(sky.moon_phase(time))}
      transform="scale({if @is_waxing { -7 } else { 7 }} 7)"
    />
    <text y="-12">"Moon"</text>
  </g>
}
