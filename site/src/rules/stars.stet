// The bright stars, as landmarks to find a patch by. No rule depends on them.
//
// stars.txt has a paragraph for each constellation. Its first line is the abbreviation and the
// name, and its last has the strokes that join its stars. Each line between is a star: its letter,
// right ascension in hours, declination, magnitude and perhaps a name.
import ./sky { Position, degrees_per_hour }

pub data Star { name: Text, position: Position, magnitude: F64 }
data Constellation { stars: List<Star>, strokes: List<List<Position>> }

const catalog: Str = embed "stars.txt"

const constellations: List<Constellation> =
  catalog.split_text("\n\n").list().map(read_constellation)

pub const all: List<Star> = constellations.flat_map(constellation => constellation.stars)
pub const strokes: List<List<Position>> = constellations.flat_map(it => it.strokes)

pub fn Star.is_famous(self) -> Bool { @magnitude < 1.5 }

fn read_constellation(paragraph: Str) -> Constellation {
  lines = paragraph.lines()
  (abbreviation, _) = lines[0].cut(' ')
  by_letter = Map.of(lines[1..lines.size - 1], line => read_star(line, abbreviation))
  figure = lines[lines.size - 1].words().list().map(stroke => {
    stroke.split('-').list().map(letter => by_letter[letter].position)
  })

  Constellation { stars: by_letter.values(), strokes: figure }
}

fn read_star(line: Str, abbreviation: Str) -> (Text, Star) {
  words = line.words().list()
  star = Star {
    name: words.get(4) else "{words[0]} {abbreviation}",
    position: Position { ra: number(words[1]) * degrees_per_hour, dec: number(words[2]) },
    magnitude: number(words[3]),
  }

  (words[0], star)
}

fn number(word: Str) -> F64 { word.to_float() else panic("a star has a bad number") }

// A brighter star is worth looking a little farther for, at two degrees to the magnitude.
pub fn landmark(position: Position) -> Text {
  star = all.min_by(star => sky.separation(star.position, position) + 2.0 * star.magnitude)
  star?.name else panic("there are no stars")
}

expect landmark(Position { ra: 277.5, dec: 35.0 }) == "Vega"
expect landmark(Position { ra: 247.5, dec: 35.0 }) == "ζ Her"
