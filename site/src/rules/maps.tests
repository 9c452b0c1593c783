import ./chart { Chart }
import ./herd { Collar, Herd }
import ./mountain { Farm, Mountain }
import ./search { find_route }
import ./walk { after_move }

expect Set.of(own_levels.map(level => level.id)).size == own_levels.size

test "each pasture's own route brings everyone home" {
  level = own_levels[each(0..own_levels.size)]
  chart = level.chart()
  var herd = chart.herd
  for move in level.route() { herd = after_move(herd, chart.mountain, move) }
  expect herd.is_home()
}

test "no pasture's own herd can be brought home in fewer transfers than its par" {
  set_time_limit(120s)
  level = own_levels[each(0..own_levels.size)]
  chart = level.chart()
  expect find_route(chart.herd, chart.mountain, level.par() - 1, 1_000_000_000) is none
}

// The test above would also pass if the hints' search overlooked a route, so this one doesn't use
// it.
test "trying every move finds no route under par" {
  set_time_limit(120s)
  level = own_levels[each(0..own_levels.size)]
  expect not can_be_done(level.chart(), level.par() - 1)
}

test "trying every move does find a route at par" {
  set_time_limit(120s)
  level = own_levels[each(0..4)]
  expect can_be_done(level.chart(), level.par())
}

fn can_be_done(chart: Chart, transfers: Size) -> Bool {
  var herds = Set.of([chart.herd])
  for left in reverse 0..transfers {
    var reached = Set<Herd>()
    for herd in herds {
      for collar in herd.collars {
        for cow in 0..herd.spots.size {
          next = after_move(herd, chart.mountain, Collar { ..collar, cow }) catch _ { continue }
          if next.is_home() { return true }
          if is_within_steps(next, chart.mountain, 4 * left) { reached.add(next) }
        }
      }
    }

    herds = reached
  }

  false
}

fn is_within_steps(herd: Herd, mountain: Mountain, steps: Int) -> Bool {
  for cow, spot in herd.spots {
    :out(place) = spot else continue
    if mountain.steps_between(place, mountain.barn(herd.farms[cow])) > steps { return false }
  }

  true
}

test "no farm has two barns" {
  places = own_levels[each(0..own_levels.size)].chart().mountain.places
  expect Farm.all.all(farm => places.count(place => place.ground == :barn(farm)) <= 1)
}

// This finds a mark that's misread, and one that's skipped because it's off the grid.
test "each chart draws back to the text that it was read from" {
  level = own_levels[each(0..own_levels.size)]
  chart = level.chart()
  expect redrawn(chart).trim_end() == level.pasture.drawing.trim_end()
  expect chart.herd.collars.map(collar => (collar.bell, Size(collar.cow + 1)))
    == level.pasture.wearers
}

fn redrawn(chart: Chart) -> Text {
  var lines = List.filled(17, List.filled(44, u8(' ')))
  for point in chart.water { write(edit lines, 2 * point.x, 2 * point.y, "~") }
  for ridge in chart.mountain.ridges {
    for peak in [ridge.from, ridge.to] { write(edit lines, 2 * peak.x, 2 * peak.y, "^") }
  }

  for at, place in chart.mountain.places {
    from = place.point
    for neighbor in place.neighbors.filter(other => other > at) {
      to = chart.mountain.places[neighbor].point
      trail = if to.y == from.y { "---" } else if to.x < from.x { " /" } else { " \\" }
      write(edit lines, from.x + to.x - 1, from.y + to.y, trail)
    }

    write(edit lines, 2 * from.x, 2 * from.y, mark_at(chart, at))
  }

  lines.map(line => "{line.utf8_lossy().trim_end()}").join("\n")
}

fn mark_at(chart: Chart, place: Size) -> Text {
  match chart.mountain.places[place].ground {
    :bridge => "="
    :barn(farm) => farm.label[..1]
    :grass => {
      cow = chart.herd.spots.find(:out(place)) else return "o"
      "{chart.herd.farms[cow].name[..1]}{cow + 1}"
    }
  }
}

fn write(edit lines: List<List<u8>>, column: Int, line: Int, text: Str) {
  for at, letter in text.bytes { lines[line][column + at] = letter }
}

test "no trail runs through a barn" {
  places = own_levels[each(0..own_levels.size)].chart().mountain.places
  expect places.all(place => place.ground is not :barn(_) or place.neighbors.size == 1)
}
