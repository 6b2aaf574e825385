// Where things go in the picture of the whole skyline. A point's x is its bearing.
import ../rules/obstacles { Obstacle }
import ./shapes { Point }

pub const width = 360.0
pub const ground = 156.0

const units_per_degree = 1.5
const line_height = 13.0
const line_count = 12

// The letters' widths are guesses, since nothing here can measure text.
const latin_width = 6.5
const kanji_width = 12.0
const widest_label = 120.0

pub fn y_of(altitude: Int) -> F64 { ground - F64(altitude) * units_per_degree }

// The bearings that it lies between, from left to right. One that runs through north has two parts.
pub fn parts(obstacle: Obstacle) -> List<(Int, Int)> {
  from = obstacle.from % 360
  to = from + obstacle.width()
  if to <= 360 { [(from, to)] } else { [(from, 360), (0, to - 360)] }
}

// `at` is the middle of the text's baseline, and `target` is on top of the obstacle.
pub data Label { text: Text, width: F64, at: Point, target: Point }

fn Label.overlaps(self, other: Label) -> Bool {
  @at.y == other.at.y and (@at.x - other.at.x).abs() < (@width + other.width) / 2.0
}

// Each name goes in the nearest place to its obstacle that's still free.
pub fn labels(obstacles: [Obstacle]) -> List<Label> {
  var placed = List<Label>()
  for obstacle in obstacles {
    choices = places_for(obstacle, obstacles)
    placed.push(
      choices.first_where(it => placed.all(other => not it.overlaps(other))) else choices[0]
    )
  }

  placed
}

// The best are straight above the obstacle, and cover none of the skyline.
fn places_for(obstacle: Obstacle, skyline: [Obstacle]) -> List<Label> {
  (from, to) = parts(obstacle).max_by(((left, right)) => right - left) else panic("it has a part")
  target = Point { x: F64(from + to) / 2.0, y: y_of(obstacle.height) }
  (text, text_width) = shortened(obstacle.name)
  half = text_width / 2.0
  var places = List<(Label, Int)>()
  for step in -20..=20 {
    x = (target.x + F64(step) * 18.0).clamp(half, width - half)
    top = y_of(height_between(skyline, x - half, x + half))
    for line in 1..=line_count {
      at = Point { x, y: F64(line) * line_height - 3.0 }
      distance = (2.0 * (x - target.x)).hypot(at.y - target.y).to_int_clamped()
      places.push((Label { text, width: text_width, at, target }, distance + 100 * Int(at.y > top)))
    }
  }

  places.sorted_by(((_, cost)) => cost).map(((label, _)) => label)
}

fn height_between(skyline: [Obstacle], left: F64, right: F64) -> Int {
  below = skyline.filter(it => parts(it).any(((from, to)) => F64(from) < right and left < F64(to)))
  below.map(it => Int(it.height)).max() else 0
}

fn shortened(name: Str) -> (Text, F64) {
  var text = "", used = latin_width
  for letter in name.chars {
    if used > widest_label { return (text + "…", used + kanji_width) }
    text.push_char(letter)
    used += if letter < '\u{1100}' { latin_width } else { kanji_width }
  }

  (text, used)
}
