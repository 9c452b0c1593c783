// Reads back the way that a preview draws for each cow.
import test_tabs { BrowserTab, css, open_tab }
import ../helpers { click_cow, open_pasture }
import ../rules/levels { levels }
import ../rules/mountain { Mountain }
import ../rules/traffic { Spot }
import ./layout { Xy, at_place, xy }

with test_tabs

test "a crowded preview draws each walking cow's way, and marks those who stay" {
  tab = open_tab("/")
  open_pasture(tab, 12)
  click_cow(tab, 8)
  tab.hover(css("#cow-2"))
  numbers = List.filled_by(12, cow => cow + 1)
  expect numbers.filter(number => tab.count(css("#way-{number}")) == 1)
    == [1, 2, 3, 4, 8, 9, 11, 12]
  expect tab.texts(css(".arrival.staying")) == ["5 stays", "6 stays", "7 stays", "10 stays"]

  chart = levels[11].chart()
  expect places_along(drawn_way(tab, 11), chart.mountain).map(place => Spot.out(place))
    == [11, 9, 2].map(number => chart.herd.spots[number - 1])
  expect places_along(drawn_way(tab, 12), chart.mountain).last() == chart.mountain.bridges[0]
}

fn drawn_way(tab: BrowserTab, number: Int) -> List<Xy> {
  points = tab.attribute(css("#way-{number} .line"), "points") else panic("it has no points")
  points.words().list().map(pair => {
    [x, y] = pair.split(',').list().filter_map(it => it.to_float()) else panic("it isn't a point")
    xy(x, y)
  })
}

// The places that a line comes nearest to, in turn.
fn places_along(line: [Xy], mountain: Mountain) -> List<Size> {
  var places = List<Size>()
  for point in line {
    place = nearest_place(point, mountain)
    if places.last() != place { places.push(place) }
  }

  places
}

fn nearest_place(point: Xy, mountain: Mountain) -> Size {
  List<Size>
      .filled_by(mountain.places.size, place => place)
      .min_by(place => at_place(mountain, place).distance_to(point).to_int_clamped(0, 2000))
    else panic("the mountain has no places")
}
