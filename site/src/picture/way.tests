// Reads back the way that a preview draws for each cow.
import random
import test_tabs { BrowserTab, css, open_tab, wait }
import ../helpers { click_cow, consider, mute, open_pasture }
import ../rules/bells { Bell }
import ../rules/game { Game }
import ../rules/herd { Collar, Herd }
import ../rules/maps { own_levels }
import ../rules/mountain { Mountain }
import ../rules/search { legal_moves }
import ../rules/traffic { Spot }
import ../rules/walk { place_of, stretch }
import ./cattle { at_cow }
import ./layout { Xy, at_place, xy }

with test_tabs

test "a crowded preview draws each walking cow's way, and marks those who stay" {
  set_time_limit(120s)
  tab = open_tab("/")
  open_pasture(tab, 12)
  click_cow(tab, 8)
  tab.hover(css("#cow-2"))
  numbers = List.filled_by(12, cow => cow + 1)
  expect numbers.filter(number => tab.count(css("#way-{number}")) == 1)
    == [1, 2, 3, 4, 8, 9, 11, 12]
  expect tab.texts(css(".arrival.staying")) == ["5 stays", "6 stays", "7 stays", "10 stays"]

  chart = own_levels[11].chart()
  expect places_along(drawn_line(tab, 11), chart.mountain).map(place => Spot.out(place))
    == [11, 9, 2].map(number => chart.herd.spots[number - 1])
  expect places_along(drawn_line(tab, 12), chart.mountain).last() == chart.mountain.bridges[0]
}

test "a cow who would walk off and come back has a way, and isn't said to stay" {
  set_time_limit(120s)
  tab = open_tab("/")
  open_pasture(tab, 12)
  game = Game(own_levels[11])
  move = Collar { bell: :great, cow: 0 }
  stages = stretch(game.herd, game.chart.mountain, move)
  expect List<Size>.filled_by(12, cow => cow).any(cow => {
    spots = stages.map(stage => stage.spots[cow])
    spots[4] == spots[0] and spots.any(spot => spot != spots[0])
  })

  consider(tab, game.herd, move)
  expect_ways(tab, stages, game.chart.mountain)
}

// scene.tests checks that the page then acts out these same stages.
test "in random games, each way runs from its cow to her tag, by the places that she then walks" {
  set_time_limit(5m)
  number = each(1..=own_levels.size)
  var rng = random.new(number), game = Game(own_levels[number - 1])
  tab = open_tab("/")
  mute(tab)
  open_pasture(tab, number)
  while game.moves.size < 6 and not game.herd.is_home() {
    moves = legal_moves(game.herd)
    move = moves[rng.below(moves.size)]
    consider(tab, game.herd, move)
    expect_ways(tab, stretch(game.herd, game.chart.mountain, move), game.chart.mountain)

    tab.press("enter")
    expect tab.count(css(".way")) == 0
    wait(3s)
    game.play(move)
  }
}

fn expect_ways(tab: BrowserTab, stages: [Herd], mountain: Mountain) {
  var crossings = List<Xy>()
  for cow, spot in stages[0].spots {
    number = cow + 1
    walked = without_repeats(stages.map(stage => place_of(stage, mountain, cow)))
    is_walking = walked.size > 1
    expect tab.count(css("#way-{number}")) == if is_walking { 1 } else { 0 }
    expect tab.is_visible(css("#arrival-{number}.staying")) == (not is_walking and spot != :home)
    if not is_walking { continue }

    line = drawn_line(tab, number)
    expect places_along(line, mountain) == walked
    expect line[0].distance_to(at_cow(stages[0], mountain, cow)) < 12.0
    expect tab.attribute(css("#arrival-{number}"), "transform")
      == "translate({line[line.size - 1].pair()})"
    for bell in Bell.all {
      expect tab.is_visible(css("#way-{number}.belled.bell-{bell.name}"))
        == (stages[0].bell_on(cow) == bell)
    }

    // Between two places, no way lies on top of another.
    for at in 1..line.size {
      if nearest_place(line[at - 1], mountain) == nearest_place(line[at], mountain) { continue }
      crossing = line[at - 1].toward(line[at], 0.5)
      expect crossings.all(other => other.distance_to(crossing) >= 5.0)
      crossings.push(crossing)
    }
  }
}

fn drawn_line(tab: BrowserTab, number: Int) -> List<Xy> {
  points = tab.attribute(css("#way-{number} .line"), "points") else panic("it has no points")
  points.words().list().map(pair => {
    [x, y] = pair.split(',').list().filter_map(it => it.to_float()) else panic("it isn't a point")
    xy(x, y)
  })
}

// The places that a line comes nearest to, in turn.
fn places_along(line: [Xy], mountain: Mountain) -> List<Size> {
  without_repeats(line.map(point => nearest_place(point, mountain)))
}

fn without_repeats(places: [Size]) -> List<Size> {
  var kept = List<Size>()
  for place in places {
    if kept.last() != place { kept.push(place) }
  }

  kept
}

fn nearest_place(point: Xy, mountain: Mountain) -> Size {
  List<Size>
      .filled_by(mountain.places.size, place => place)
      .min_by(place => at_place(mountain, place).distance_to(point).to_int_clamped(0, 2000))
    else panic("the mountain has no places")
}
