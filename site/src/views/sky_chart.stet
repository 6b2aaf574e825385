import ../drawing/chart { Frame, cell_height, cell_width, side_margin, top_margin }
import ../rules/patches
import ../rules/sky
import ../state/outlook
import ./chart_layers { Axes, Ground, Stars, SunAndMoon }
import ./coverage_layers { EmergingPatches, Legend, SweptPatches }

// The chart is centered on the morning sky, which is this far west of the Sun.
const hours_from_sun = 4

pub view SkyChart() {
  live frame = Frame {
    middle_hour: patches.hour_of(sky.sun(outlook.morning.end()).ra) - hours_from_sun,
    columns: patches.hour_count,
  }

  live full_width = side_margin + @frame.width() + side_margin / 2.0

  <section class="panel" aria-label="Sky chart">
    <svg
      id="chart"
      viewBox="{-side_margin} {-top_margin} {@full_width} {top_margin + chart.height}"
    >
      <clipPath id="grid"><rect width={@frame.width()} height={chart.height}/></clipPath>
      <Axes frame={@frame}/>
      <g clip-path="url(#grid)">
        <SweptPatches frame={@frame}/>
        <Stars frame={@frame}/>
        <Ground frame={@frame} time={outlook.morning.end()}/>
        <SunAndMoon frame={@frame} time={outlook.morning.end()}/>
        <EmergingPatches frame={@frame}/>
      </g>
    </svg>
    <Legend/>
  </section>
}
