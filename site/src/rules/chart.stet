// Reads a mountain and its herd from a drawing in text, such as this one.
//
//     g2--r1  o   ^   ^
//          \ /
//       ~   =   ~
//          / \
//         R   G
//
// `o` is a place and `=` is a bridge, and `-`, `/` and `\` are the trails between them. A capital
// is the barn of the farm with that initial, and a small letter with a number is one of its cows.
// Neighboring `^` make a ridge, and `~` is water.
import ./bells { Bell }
import ./geometry { Point, Ridge, are_neighbors, last_column, last_row }
import ./herd { Collar, Herd }
import ./mountain { Farm, Ground, Mountain, Place }
import ./traffic { Spot }

// `water` includes what runs under the bridges. It's only scenery.
pub data Chart { mountain: Mountain, herd: Herd, water: List<Point> }

pub type Mistake = unknown_mark(Text) | lone_peak(Point) | misnumbered_cows | no_barn(Farm)

data Mark { point: Point, text: Text }

// `wearers` gives the number of the cow who starts with each bell.
pub fn Chart.new(drawing: Str, wearers: [(Bell, Size)]) -> Chart {
  lines = drawing.lines()
  marks = read_marks(lines)
  stops = marks.filter(mark => mark.text != "^" and mark.text != "~")
  mountain = Mountain(stops.map(stop => read_place(stop, stops, lines)), read_ridges(marks))

  cows = read_cows(stops)
  for (farm, _) in cows {
    if not mountain.has_barn(farm) { fail Mistake.no_barn(farm) }
  }

  Chart {
    mountain,
    herd: Herd(cows, wearers.map(((bell, number)) => Collar { bell, cow: number - 1 })),
    water: marks.filter(mark => mark.text is "~" | "=").map(mark => mark.point),
  }
}

// The text has two characters for each column of the grid, and two lines for each row.
fn read_marks(lines: [Str]) -> List<Mark> {
  var marks = List<Mark>()
  for y in 0..=last_row {
    for x in y % 2..=last_column by 2 {
      var text = ""
      while character_at(lines, 2 * x + text.size, 2 * y) is some(letter) and letter != '-' {
        text.push(letter)
      }

      if not text.is_empty() { marks.push(Mark { point: Point { x, y }, text }) }
    }
  }

  marks
}

fn character_at(lines: [Str], column: Int, line: Int) -> u8? {
  text = try lines.get(line)
  character = try text.bytes.get(column)
  if character == ' ' { none } else { character }
}

fn read_place(stop: Mark, stops: [Mark], lines: [Str]) -> Place {
  var neighbors = List<Size>()
  for place, other in stops {
    halfway = character_at(lines, stop.point.x + other.point.x, stop.point.y + other.point.y)
    if are_neighbors(stop.point, other.point) and halfway is not none { neighbors.push(place) }
  }

  Place { point: stop.point, ground: read_ground(stop.text), neighbors }
}

fn read_ground(text: Str) -> Ground {
  if text == "=" { return :bridge }
  if text == "o" or read_cow(text) is not none { return :grass }

  :barn(Farm.all.first_where(farm => farm.label[..1] == text) else fail Mistake.unknown_mark(text))
}

fn read_cow(text: Str) -> (Farm, Int)? {
  owner = try Farm.all.first_where(farm => farm.name[0] == text[0])
  (owner, try text[1..].to_int())
}

fn read_cows(stops: [Mark]) -> List<(Farm, Spot)> {
  var by_number = Map<Int, (Farm, Spot)>()
  for place, stop in stops {
    (farm, number) = read_cow(stop.text) else continue
    if by_number.has(number) { fail Mistake.misnumbered_cows }
    by_number[number] = (farm, :out(place))
  }

  List.filled_by(by_number.size, cow => by_number.get(cow + 1) else fail Mistake.misnumbered_cows)
}

fn read_ridges(marks: [Mark]) -> List<Ridge> {
  peaks = marks.filter(mark => mark.text == "^").map(mark => mark.point)
  var ridges = List<Ridge>()
  for at, from in peaks {
    if not peaks.any(peak => are_neighbors(from, peak)) { fail Mistake.lone_peak(from) }
    for to in peaks[at + 1..] {
      if are_neighbors(from, to) { ridges.push(Ridge { from, to }) }
    }
  }

  ridges
}
