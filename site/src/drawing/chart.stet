// Where things go on the coordinate grid. As on any star chart, north is up and east is left.
import ../rules/observatory { Observatory }
import ../rules/patches { Patch, band_count, hour_count }
import ../rules/sky { Position, degrees_per_hour }
import ../rules/spans { Minute }
import ./shapes { Point }

pub const cell_width = 40.0
pub const cell_height = 28.0
pub const height = cell_height * F64(band_count)

// The labels go in a margin round the grid, whose top left corner is at 0, 0.
pub const side_margin = 38.0
pub const top_margin = 22.0

// The hours that are in view. A phone has room for only some of them.
pub data Frame { middle_hour: Int, columns: Int }

pub fn Frame.width(self) -> F64 { F64(@columns) * cell_width }
pub fn Frame.full_width(self) -> F64 { side_margin + @width() + side_margin / 3.0 }

fn Frame.hour_in(self, column: Int) -> Int {
  (@middle_hour + @columns / 2 - 1 - column).floor_mod(hour_count)
}

pub fn Frame.hours(self) -> List<Int> { List.filled_by(@columns, column => @hour_in(column)) }

pub fn Frame.shows(self, patch: Patch) -> Bool { 0.0 < @locate(patch.center()).x < @width() }

pub fn y_of(dec: F64) -> F64 { (90.0 - dec) / 180.0 * height }

pub fn Frame.locate(self, position: Position) -> Point {
  east = sky.signed(position.ra - F64(@middle_hour) * degrees_per_hour)
  Point { x: @width() / 2.0 - east / degrees_per_hour * cell_width, y: y_of(position.dec) }
}

pub fn Frame.corner(self, patch: Patch) -> Point {
  center = @locate(patch.center())
  Point { x: (center.x - cell_width / 2.0).round(), y: (center.y - cell_height / 2.0).round() }
}

// A path through the positions, without any step that would leave one side to enter the other.
pub fn Frame.trace(self, positions: [Position]) -> Text {
  var path = ""
  for i in 1..positions.size {
    (from, to) = (@locate(positions[i - 1]), @locate(positions[i]))
    if (to.x - from.x).abs() < F64(hour_count / 2) * cell_width { path += shapes.line([from, to]) }
  }

  path
}

// The outline of the sky that's above the horizon.
pub fn Frame.visible_sky(self, place: Observatory, sidereal_angle: F64) -> List<Point> {
  var north_edge = List<Point>(), south_edge = List<Point>()
  for step in -4..=@columns * 10 + 4 {
    x = F64(step) * cell_width / 10.0
    ra = (F64(@middle_hour) + (@width() / 2.0 - x) / cell_width) * degrees_per_hour
    (south, north) = declinations_up(place, sidereal_angle - ra)
    north_edge.push(Point { x, y: y_of(north) })
    south_edge.push(Point { x, y: y_of(south) })
  }

  north_edge + south_edge.reversed()
}

// Along a line from pole to pole, the altitude peaks once and falls away evenly on both sides.
fn declinations_up(place: Observatory, hour_angle: F64) -> (F64, F64) {
  toward_pole = sky.sin(place.latitude)
  toward_equator = sky.cos(place.latitude) * sky.cos(hour_angle)
  peak = toward_pole.atan2(toward_equator).to_degrees()
  reach = sky.arccos(sky.sin(F64(place.horizon)) / max(toward_pole.hypot(toward_equator), 1e-9))
  ((peak - reach).clamp(-91.0, 91.0), (peak + reach).clamp(-91.0, 91.0))
}

// Paths of the sky that's above the horizon but behind an obstacle.
pub data Shade { area: Text = "", edges: Text = "" }

pub fn Frame.hidden_sky(self, place: Observatory, time: Minute) -> Shade {
  // An outline that goes round the pole ends a whole turn from its start, so it's closed by way of
  // the pole's side of the chart. For any other, that adds nothing.
  pole = if place.latitude < 0.0 { height } else { 0.0 }
  var shade = Shade {}
  for obstacle in place.obstacles {
    if obstacle.height <= place.horizon { continue }
    outline = obstacle.outline(place.horizon).map(direction => place.position(direction, time))
    for points in @unrolled(outline) {
      edge = shapes.line(points)
      shade.edges += edge
      shade.area += "{edge}L{points[points.size - 1].x.to_fixed(1)} {pole}L{points[0].x.to_fixed(1)} {pole}Z"
    }
  }

  shade
}

// An unbroken line through the positions, once for each turn of the sky that brings some into view.
fn Frame.unrolled(self, positions: [Position]) -> List<List<Point>> {
  turn = F64(hour_count) * cell_width
  var line = List<Point>()
  for position in positions {
    at = @locate(position)
    turns_behind = (((line.last()?.x else at.x) - at.x) / turn).round()
    line.push(Point { ..at, x: at.x + turns_behind * turn })
  }

  [-2.0, -1.0, 0.0, 1.0, 2.0]
    .map(turns => line.map(point => Point { ..point, x: point.x + turns * turn }))
    .filter(
      points => points.any(point => point.x > 0.0) and points.any(point => point.x < @width())
    )
}

// The point under a pointer, when the chart and its margins are drawn `drawn_width` pixels wide.
pub fn Frame.from_pixels(self, x: F64, y: F64, drawn_width: F64) -> Point {
  scale = @full_width() / max(drawn_width, 1.0)
  Point { x: x * scale - side_margin, y: y * scale - top_margin }
}

pub fn Frame.patch_at(self, point: Point) -> Patch? {
  column = try (point.x / cell_width).floor().to_int(low: 0, high: @columns - 1)
  row = try (point.y / cell_height).floor().to_int(low: 0, high: band_count - 1)
  patches.at(@hour_in(column), band_count - 1 - row)
}

// A quick drag is reported as a few long jumps, so the points between them are filled in.
pub fn Frame.patches_along(self, from: Point, to: Point) -> List<Patch> {
  steps = ((to.x - from.x).hypot(to.y - from.y) / 8.0).ceil().to_int_clamped(1, 1000)
  points = List.filled_by(steps, step => from.toward(to, F64(step + 1) / F64(steps)))
  points.filter_map(point => @patch_at(point))
}
