import ./bells { Bell }
import ./chart { Chart }
import ./fewest { Target }
import ./herd { Collar, Herd }

// `id` names the level in saved games. `wearers` and `own_route` name cows by the numbers they
// wear, and are about the herd in the drawing. A `guest` takes that herd's place.
pub data Level {
  key id: Text,
  title: Text,
  story: Text,
  wearers: List<(Bell, Size)>,
  own_route: List<(Bell, Size)>,
  drawing: Text,
  guest: Guest? = none,
}

// A herd that was dealt, or came by a link.
pub data Guest { herd: Herd, target: Target }

pub fn Level.chart(self) -> Chart {
  drawn = Chart(@drawing, @wearers) catch _ { panic("a level is drawn wrongly") }
  Chart { ..drawn, herd: @guest?.herd else drawn.herd }
}

// The number of transfers to aim at.
pub fn Level.par(self) -> Size { @route().size }

// Whether par is the fewest possible, and not just the best known.
pub fn Level.is_par_fewest(self) -> Bool { @guest?.target.is_fewest else true }

pub fn Level.route(self) -> List<Collar> {
  if @guest is some(guest) { return guest.target.route }
  @own_route.map(((bell, number)) => Collar { bell, cow: number - 1 })
}
