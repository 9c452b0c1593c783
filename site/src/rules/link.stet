// Writes a herd as the query of a link, such as `pasture=1&herd=g7.g11.r2.r5.r1&bells=2.4`, and
// reads it back. A game's link has its transfers too, as in `&moves=g1.g2`.
import url
import ./bells { Bell }
import ./chart { Chart }
import ./herd { Collar, Herd }
import ./level { Level }
import ./maps { own_levels }
import ./mountain { Farm }
import ./traffic { Spot }

// What a link says. Pastures, places and cows all count from 1, and may not exist.
pub data Link { pasture: Size, cows: List<Cow>, wearers: List<Size> }

pub data Cow { farm: Farm, place: Size }

// A move as a link gives it. Its cow counts from 1, and may not exist.
pub data Transfer { bell: Bell, cow: Size }

pub type Part = pasture | herd | bells | moves

// Why a link is refused. Cows and places have the numbers that the link gave them, and turns count
// from 1. With `solver_missing`, nothing is known to be wrong with the link itself.
pub type Fault =
  | missing(Part)
  | repeated(Part)
  | unreadable(Part)
  | no_such_pasture(Size)
  | wrong_count(farm: Farm, given: Size, needed: Size)
  | no_such_place(cow: Size, place: Size)
  | on_bridge(cow: Size)
  | in_barn(cow: Size)
  | shared_place(place: Size)
  | wrong_bells(given: Size, needed: Size)
  | no_such_wearer(cow: Size)
  | two_bells(cow: Size)
  | no_such_bell(turn: Size, bell: Bell)
  | no_such_taker(turn: Size, cow: Size)
  | already_belled(turn: Size, cow: Size)
  | already_home(turn: Size)
  | finished
  | no_route
  | solver_missing

pub spec fn Link.describes(self, herd: Herd) -> Bool {
  herd.spots.size == @cows.size
    and herd.collars.size == @wearers.size
    and (every at, cow in @cows {
      herd.farms[at] == cow.farm and herd.spots[at] is :out(place) and place + 1 == cow.place
    })
    and every at, wearer in @wearers { herd.collars[at].cow + 1 == wearer }
}

spec fn have_same_bells(a: Herd, b: Herd) -> Bool {
  a.collars.size == b.collars.size
    and every at, collar in a.collars { collar.bell == b.collars[at].bell }
}

// The link to a herd that hasn't yet set off.
pub fn Link.to(pasture: Size, herd: Herd) -> Link {
  claim result.pasture == pasture and result.describes(herd)

  cows = List<Cow>.filled_by(herd.spots.size, cow => {
    :out(place) = herd.spots[cow] else panic("a cow starts at home")
    Cow { farm: herd.farms[cow], place: place + 1 }
  })

  Link { pasture, cows, wearers: herd.collars.map(collar => collar.cow + 1) }
}

pub fn Link.query(self) -> Text {
  cows = @cows.map(cow => "{cow.farm.name[..1]}{cow.place}").join(".")
  wearers = @wearers.map(wearer => "{wearer}").join(".")
  "pasture={@pasture}&herd={cows}&bells={wearers}"
}

// The transfers are kept out of a Link, since its query is its herd's id.
pub fn Link.query_with(self, transfers: [Transfer]) -> Text {
  moves = transfers.map(transfer => "{transfer.bell.name[..1]}{transfer.cow}").join(".")
  "{@query()}&moves={moves}"
}

// An address may pick up other parameters as it's passed around, and they don't make it a link.
pub fn is_link(query: Str) -> Bool {
  params_of(query).any(param => Part.from_name(param.name) is not none)
}

pub fn Link.read(query: Str) -> Link {
  params = params_of(query)
  Link {
    pasture: read_number(part_of(params, :pasture)) else fail Fault.unreadable(:pasture),
    cows: read_pieces(params, :herd, read_cow),
    wearers: read_pieces(params, :bells, read_number),
  }
}

// This is none for a link that gives only a herd.
pub fn read_transfers(query: Str) -> List<Transfer>? {
  params = params_of(query)
  if not params.any(param => param.name == Part.moves.name) { return none }

  read_pieces(params, :moves, read_transfer)
}

// Capitals make no difference anywhere in a link, even where they're written as escapes.
fn params_of(query: Str) -> List<url.Param> {
  url.parse_query(query)
    .map(param => url.Param { name: param.name.lower_ascii(), value: param.value.lower_ascii() })
}

fn part_of(params: [url.Param], part: Part) -> Text {
  match params.filter(param => param.name == part.name) {
    [] => fail Fault.missing(part)
    [only] => only.value
    else => fail Fault.repeated(part)
  }
}

// Reads a part whose pieces have dots between them.
fn read_pieces<T: Owned>(params: [url.Param], part: Part, read_piece: fn(Str) -> T?) -> List<T> {
  part_of(params, part)
    .split('.')
    .list()
    .map(text => { read_piece(text) else fail Fault.unreadable(part) })
}

fn read_cow(text: Str) -> Cow? {
  (farm, place) = try read_initial_and_number(text, Farm.all, it => it.name)
  Cow { farm, place }
}

fn read_transfer(text: Str) -> Transfer? {
  (bell, cow) = try read_initial_and_number(text, Bell.all, it => it.name)
  Transfer { bell, cow }
}

// Reads a piece such as `g7`, whose letter is the initial of one of the choices.
fn read_initial_and_number<T: Copy>(text: Str, choices: [T], name_of: fn(T) -> Str) -> (T, Size)? {
  choice = try choices.first_where(it => text.starts_with(name_of(it)[..1]))
  (choice, try read_number(text[1..]))
}

fn read_number(text: Str) -> Size? { Size.of(try text.parse_digits(10)) }

// Fails unless the link keeps the rules of its pasture, whose own chart is `own`.
pub fn Link.herd(self, own: Chart) -> Herd {
  claim if succeeds { @describes(result) and have_same_bells(result, own.herd) }
  claim if succeeds {
    every farm: Farm {
      @cows.count(cow => cow.farm == farm) == own.herd.farms.count(it => it == farm)
    }
  }

  claim if succeeds {
    every cow in @cows { own.mountain.places.get(cow.place - 1)?.ground == :grass }
  }

  for farm in Farm.all {
    given = @cows.count(cow => cow.farm == farm)
    needed = own.herd.farms.count(it => it == farm)
    if given != needed { fail Fault.wrong_count(farm, given, needed) }
  }

  for at, cow in @cows {
    place = own.mountain.places.get(cow.place - 1) else fail Fault.no_such_place(at + 1, cow.place)
    if place.ground == :bridge { fail Fault.on_bridge(at + 1) }
    if place.ground is :barn(_) { fail Fault.in_barn(at + 1) }
    if @cows[..at].any(other => other.place == cow.place) { fail Fault.shared_place(cow.place) }
  }

  bells = own.herd.collars.map(collar => collar.bell)
  if @wearers.size != bells.size { fail Fault.wrong_bells(@wearers.size, bells.size) }
  for at, wearer in @wearers {
    if not 1 <= wearer <= @cows.size { fail Fault.no_such_wearer(wearer) }
    if @wearers[..at].has(wearer) { fail Fault.two_bells(wearer) }
  }

  cows = @cows.map(cow => (cow.farm, Spot.out(cow.place - 1)))
  collars =
    List<Collar>.filled_by(bells.size, at => Collar { bell: bells[at], cow: @wearers[at] - 1 })
  Herd(cows, collars) catch _ { panic("a link's herd was checked wrongly") }
}

// What a link says of a herd gives back that herd, and no other.
pub proof fn link_gives_its_herd(pasture: Size, herd: Herd, own: Chart) {
  require have_same_bells(herd, own.herd)
  claim if Link.to(pasture, herd).herd(own) returns opened { opened == herd }
}

// The link's pasture, with its own herd.
pub fn Link.own_level(self) -> Level {
  own_levels.get(@pasture - 1) else fail Fault.no_such_pasture(@pasture)
}
