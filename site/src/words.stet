// How the page speaks of cows, bells and links.
import ./rules/herd { Herd }
import ./rules/link { Fault, Part }
import ./rules/maps { pasture_count }
import ./rules/mountain { Mountain }
import ./rules/walk { intent_of }

const names: List<Text> = [
  "Alma", "Berta", "Cilli", "Dora", "Elsa", "Flora", "Gretl", "Heidi", "Ida", "Jette", "Klara",
  "Liesl",
]

pub fn name_of(cow: Size) -> Text { names[cow] }

pub fn name_and_number(cow: Size) -> Text { "{name_of(cow)} ({cow + 1})" }

pub fn doing(herd: Herd, mountain: Mountain, cow: Size) -> Text {
  match intent_of(herd, mountain, cow) {
    :resting => if herd.bell_on(cow) is some(bell) {
      "is home with the {bell.name} bell"
    } else {
      "is home"
    }
    :leading(bell) => "wears the {bell.name} bell"
    :following(peal) => "follows the {peal.bell.name} bell"
    :grazing => "hears no bell"
  }
}

// No pasture has more than two bridges.
pub fn bridge_name(mountain: Mountain, bridge: Size) -> Text {
  other = mountain.bridges.first_where(it => it != bridge) else return "The bridge"
  (here, there) = (mountain.places[bridge].point, mountain.places[other].point)
  if here.x == there.x {
    if here.y < there.y { "Upper bridge" } else { "Lower bridge" }
  } else {
    if here.x < there.x { "Left bridge" } else { "Right bridge" }
  }
}

pub const offline = "Part of the page couldn't be loaded, so try again when you're online."

// Why a link is refused.
pub fn reason_for(fault: Fault) -> Text {
  match fault {
    :missing(part) => "It has no “{part.name}” part."
    :repeated(part) => "It has more than one “{part.name}” part."
    :unreadable(part) => "Its “{part.name}” part should be {form_of(part)}."
    :no_such_pasture(number) => "There's no pasture {number}. They go from 1 to {pasture_count}."
    :wrong_count(farm, given, needed) =>
      "It has {given} of {farm.label}'s cows, but this pasture takes {needed}."
    :no_such_place(cow, place) => "Cow {cow} is on place {place}, but there's no such place."
    :on_bridge(cow) => "Cow {cow} is on a bridge, where no cow may start."
    :in_barn(cow) => "Cow {cow} is in a barn, where no cow may start."
    :shared_place(place) => "Two cows are on place {place}, and they can't share it."
    :wrong_bells(given, needed) =>
      "It gives out {given.with_noun("bell", "bells")}, but this pasture has {needed}."
    :no_such_wearer(cow) => "It gives a bell to cow {cow}, but there's no such cow."
    :two_bells(cow) => "It gives two bells to cow {cow}, who can wear only one."
    :no_such_bell(turn, bell) =>
      "Transfer {turn} moves the {bell.name} bell, but this pasture has no {bell.name} bell."
    :no_such_taker(turn, cow) =>
      "Transfer {turn} gives a bell to cow {cow}, but there's no such cow."
    :already_belled(turn, cow) =>
      "Transfer {turn} gives a bell to cow {cow}, who already wears one."
    :already_home(turn) => "Transfer {turn} comes after everyone is home."
    :finished => "Its transfers would bring everyone home, and leave nothing to play."
    :no_route => "No way was found to bring its herd home."
    :solver_missing => offline
  }
}

table form_of(part: Part) -> Str {
  :pasture => "a number"
  :herd    => "each cow's farm and place, as in g7.r2"
  :bells   => "the numbers of the cows who wear them, as in 2.4"
  :moves   => "each transfer's bell and cow, as in g1.m2"
}
