import random
import ./samples { query_a, query_own }

fn herd_of(query: Str) -> Herd {
  link = Link.read(query)
  link.herd(link.own_level().chart())
}

test "a link gives each cow's farm and place, and the wearers from the biggest bell" {
  herd = herd_of(query_a)
  expect herd.farms == [:gentian, :gentian, :rowan, :rowan, :rowan]
  expect herd.spots == [:out(6), :out(10), :out(1), :out(4), :out(0)]
  expect herd.collars == [Collar { bell: :great, cow: 1 }, Collar { bell: :middle, cow: 3 }]
}

expect Link.to(1, own_levels[0].chart().herd).query() == query_own

test "every pasture has its places in reading order, and its biggest bell first" {
  chart = own_levels[each(0..own_levels.size)].chart()
  places = chart.mountain.places
  expect places == places.sorted_by(place => (place.point.y, place.point.x))
  expect chart.herd.collars == chart.herd.collars.sorted_by(collar => -collar.bell.reach)
}

test "a link may be spelled in other ways" {
  expect herd_of(
    each(
      "bells=2.4&herd=g7.g11.r2.r5.r1&pasture=1",
      "pasture=01&herd=G7.g011.R2.r5.r1&bells=02.4",
      "from=chat&pasture=1&herd=g7%2Eg11.r2.r5.r1&bells=2.4&",
    )
  ) == herd_of(query_a)
}

expect is_link(query_a) and is_link("bells") and not is_link("") and not is_link("from=pasture")

fn fault_with(before: Str, after: Str) -> Fault? {
  _ = herd_of(query_a.replace(before, after)) catch fault { return fault }
  none
}

test fault_with {
  "g11", "g7"                        => :shared_place(7)
  "g11", "g17"                       => :in_barn(2)
  "g11", "g16"                       => :in_barn(2)
  "g11", "g15"                       => none
  "g11", "g18"                       => :no_such_place(2, 18)
  "g11", "g0"                        => :no_such_place(2, 0)
  "g11", "r11"                       => :wrong_count(:rowan, 4, 3)
  "g11.", ""                         => :wrong_count(:gentian, 1, 2)
  "g11", "g11.l3"                    => :wrong_count(:larch, 1, 0)
  "g11", "x11"                       => :unreadable(:herd)
  "g11", "g"                         => :unreadable(:herd)
  "g11", ""                          => :unreadable(:herd)
  "g11", "g-1"                       => :unreadable(:herd)
  "g11", "é11"                       => :unreadable(:herd)
  "g11", "g99999999999999999999999"  => :unreadable(:herd)
  "2.4", "2.2"                       => :two_bells(2)
  "2.4", "2"                         => :wrong_bells(1, 2)
  "2.4", "2.4.1"                     => :wrong_bells(3, 2)
  "2.4", "2.6"                       => :no_such_wearer(6)
  "2.4", "0.4"                       => :no_such_wearer(0)
  "2.4", ""                          => :unreadable(:bells)
  "&bells=2.4", ""                   => :missing(:bells)
  "pasture=1", "pasture=13"          => :no_such_pasture(13)
  "pasture=1", "pasture=0"           => :no_such_pasture(0)
  "pasture=1", "pasture=one"         => :unreadable(:pasture)
  "pasture=1", "pasture=1&pasture=2" => :repeated(:pasture)
}

expect herd_of("pasture=4&herd=r14.l5.r21.l10.g13.r16.g19&bells=3.7") fails Fault.on_bridge(1)

test "any herd that keeps the rules comes back from its link" (seed: u32) {
  var rng = random.new(seed)
  for at, level in own_levels {
    own = level.chart()
    all = List<Size>.filled_by(own.mountain.places.size, place => place)
    count = own.herd.spots.size
    places = rng.sample(all.filter(it => own.mountain.places[it].ground == :grass), count)
    farms = rng.sample(own.herd.farms, count)
    wearers = rng.sample(all[..count], count)
    herd = Herd(
      List.filled_by(count, cow => (farms[cow], :out(places[cow]))),
      own.herd.collars.map(collar => Collar { ..collar, cow: wearers[collar.cow] }),
    )

    query = Link.to(at + 1, herd).query()
    expect Link.read(query).own_level() == level and herd_of(query) == herd
  }
}

test "a link comes back from its text, whatever its numbers" (link: Link) {
  if link.cows.is_empty() or link.wearers.is_empty() {
    expect Link.read(link.query()) fails Fault.unreadable(_)
  } else {
    expect Link.read(link.query()) == link
  }
}

test "a link with anything put into it is refused, or gives a herd that has a link" (
  at: u8,
  extra: Text,
) {
  cut = Int(at) % (query_a.size + 1)
  query = "{query_a[..cut]}{extra}{query_a[cut..]}"
  herd = herd_of(query) catch _ { return }
  expect herd_of(Link.to(Link.read(query).pasture, herd).query()) == herd
}

expect read_transfers(query_a) is none and is_link("moves=g1")

test "transfers come back from a link's text, whatever their numbers" (transfers: List<Transfer>) {
  query = Link.read(query_a).query_with(transfers)
  expect Link.read(query) == Link.read(query_a)
  if transfers.is_empty() {
    expect read_transfers(query) fails Fault.unreadable(:moves)
  } else {
    expect read_transfers(query) == transfers
  }
}

// All that the page reads from an address: whether it's a link, its herd, and its transfers.
fn meaning_of(query: Str) -> (Bool, Link?, List<Transfer>?, Fault?) {
  (is_link(query), Link.read(query), read_transfers(query), none) catch fault {
    (is_link(query), none, none, fault)
  }
}

test "a link means the same whichever letters are capitals, even if it's refused" (seed: u32) {
  var rng = random.new(seed), params = "{query_a}&moves=g1.m2".split('&').list()
  for _ in 0..rng.below(3) { _ = params.remove(rng.below(params.size)) }
  for _ in 0..rng.below(3) {
    extras = ["pasture=2", "herd=l3", "herd=x", "bells", "moves=l3", "moves=", "from=chat"]
    params.insert(rng.below(params.size + 1), extras[rng.below(extras.size)])
  }

  small = params.join("&")
  var mixed = ""
  for letter in small.bytes {
    capital = "{Char(letter)}".upper_ascii()
    mixed.add(match rng.below(8) {
      0 if letter is 'a'..='z' => "%{Int(capital[0]).hex(2)}"
      1 | 2 => capital
      else => "{Char(letter)}"
    })
  }

  for query in [mixed, mixed.upper_ascii(), small.upper_ascii()] {
    expect meaning_of(query) == meaning_of(small)
  }
}
