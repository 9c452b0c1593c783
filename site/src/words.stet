// How the page speaks of cows and bells.
import ./rules/herd { Herd }
import ./rules/mountain { Mountain }
import ./rules/walk { intent_of }

const names: List<Text> = [
  "Alma", "Berta", "Cilli", "Dora", "Elsa", "Flora", "Gretl", "Heidi", "Ida", "Jette", "Klara",
  "Liesl",
]

pub fn name_of(cow: Size) -> Text { names[cow] }

pub fn name_and_number(cow: Size) -> Text { "{name_of(cow)} ({cow + 1})" }

pub fn doing(herd: Herd, mountain: Mountain, cow: Size) -> Text {
  match intent_of(herd, mountain, cow) {
    :resting => if herd.bell_on(cow) is some(bell) {
      "is home with the {bell.name} bell"
    } else {
      "is home"
    }
    :leading(bell) => "wears the {bell.name} bell"
    :following(peal) => "follows the {peal.bell.name} bell"
    :grazing => "hears no bell"
  }
}

// No pasture has more than two bridges.
pub fn bridge_name(mountain: Mountain, bridge: Size) -> Text {
  other = mountain.bridges.first_where(it => it != bridge) else return "The bridge"
  (here, there) = (mountain.places[bridge].point, mountain.places[other].point)
  if here.x == there.x {
    if here.y < there.y { "Upper bridge" } else { "Lower bridge" }
  } else {
    if here.x < there.x { "Left bridge" } else { "Right bridge" }
  }
}
