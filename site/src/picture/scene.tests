// No claim says what a view draws, so these play on the larger pastures and read the picture back.
import test_tabs { BrowserTab, css, open_tab, wait }
import ../helpers { consider, open_pasture }
import ../rules/game { Game }
import ../rules/herd { Herd }
import ../rules/maps { own_levels }
import ../rules/mountain { Mountain }
import ../rules/walk { intent_of, queue_for, stretch }
import ./cattle { at_cow }
import ./layout { Xy, at_place, pace, xy }

with test_tabs

test "a move is previewed and then acted out as the rules have it, step by step" {
  set_time_limit(5m)
  number = each(6, 12)
  tab = open_tab("/")
  open_pasture(tab, number)

  var game = Game(own_levels[number - 1])
  for move in game.level.route() {
    stages = stretch(game.herd, game.chart.mountain, move)
    consider(tab, game.herd, move)
    expect_herd(tab, stages[0], game.chart.mountain)
    expect_arrivals(tab, stages[0], stages[4], game.chart.mountain)

    tab.press("enter")
    wait(200ms)
    for stage in stages {
      expect_herd(tab, stage, game.chart.mountain)
      wait(400ms)
    }

    game.play(move)
    expect_herd(tab, stages[4], game.chart.mountain, is_undecided: not game.herd.is_home())
  }
}

test "a reload, and each Undo after it, puts every cow and bell back" {
  set_time_limit(5m)
  tab = open_tab("/")
  open_pasture(tab, 10)

  var game = Game(own_levels[9]), earlier = List<Herd>()
  for move in game.level.route()[..5] {
    earlier.push(game.herd)
    consider(tab, game.herd, move)
    tab.press("enter")
    wait(3s)
    game.play(move)
  }

  tab.reload()
  expect_herd(tab, game.herd, game.chart.mountain, is_undecided: true)
  for herd in reverse earlier {
    tab.click("Undo")
    expect_herd(tab, herd, game.chart.mountain, is_undecided: true)
  }
}

// `is_undecided` says that a transfer, which isn't on show, will come before the next step.
fn expect_herd(tab: BrowserTab, herd: Herd, mountain: Mountain, is_undecided: Bool = false) {
  doings = tab.texts(css(".doing"))
  for cow in 0..herd.spots.size {
    expect position(tab, "#cow-{cow + 1}", "style").distance_to(at_cow(herd, mountain, cow)) < 1.0
    match intent_of(herd, mountain, cow) {
      :resting => expect doings[cow].starts_with("is home")
      :leading(bell) => expect doings[cow] == "wears the {bell.name} bell"
      :following(peal) => {
        expect doings[cow] == "follows the {peal.bell.name} bell"
        expect tab.count(css("#cow-{cow + 1} .thought .bell-{peal.bell.name}")) == 1
      }
      :grazing => expect doings[cow] == "hears no bell"
    }
  }

  // A bell hangs at most 35 units from its cow.
  for collar in herd.collars {
    bell = position(tab, "#worn-{collar.bell.name}", "style")
    expect bell.distance_to(at_cow(herd, mountain, collar.cow)) < 36.0
  }

  for turn, bridge in mountain.bridges {
    sign = ".moving > :nth-child({turn + 1} of .signpost)"
    foot = position(tab, sign, "transform").plus(0.0, 8.0)
    expect (foot.distance_to(at_place(mountain, bridge)) - 1.15 * pace).abs() < 1.0
    expect tab.texts(css("{sign} .tag"))
      == queue_for(herd, mountain, bridge).map(cow => "{cow + 1}")
    expect tab.has_text(css(sign), "only for now") == is_undecided
  }
}

// A tag sits lower where a cow is standing now.
fn expect_arrivals(tab: BrowserTab, start: Herd, end: Herd, mountain: Mountain) {
  expect tab.count(css(".arrival")) == start.spots.count(spot => spot != :home)
  for cow, spot in end.spots {
    if start.spots[cow] == :home { continue }
    drop = if spot != :home and start.spots.has(spot) { 17.0 } else { 0.0 }
    tag = position(tab, "#arrival-{cow + 1}", "transform")
    expect tag.distance_to(at_cow(end, mountain, cow).plus(0.0, drop)) < 1.0
  }
}

// Reads "translate: 1px 2px;" or "translate(1,2)".
fn position(tab: BrowserTab, selector: Str, attribute: Str) -> Xy {
  var text = tab.attribute(css(selector), attribute) else panic("it has no position")
  for mark in ["px", ";", "(", ",", ")"] { text = text.replace(mark, " ") }
  [x, y] = text.words().list().filter_map(word => word.to_float()) else panic("it isn't a position")
  xy(x, y)
}
