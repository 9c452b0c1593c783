// How a pasture, a level, a guest and a puzzle are related.
//
// A pasture is one of the twelve maps, and has a herd of its own. A guest is any other herd on it,
// which was dealt or came by a link. A level is what's played: a pasture with its own herd, or with
// a guest. Each level has its own game and best score, which are saved under its id. A puzzle, in
// puzzle.stet, is a guest's level in the short form that's saved and that the solver gives.
import ./bells { Bell }
import ./chart { Chart }
import ./fewest { Target }
import ./herd { Collar, Herd }

// `wearers` and `own_route` are about the herd in the drawing, and name cows by the numbers that
// they wear. No route for that herd is shorter.
pub data Pasture {
  id: Text,
  title: Text,
  story: Text,
  wearers: List<(Bell, Size)>,
  own_route: List<(Bell, Size)>,
  drawing: Text,
}

pub data Guest { herd: Herd, target: Target }

// `id` is the pasture's, or for a guest the query of its link.
pub data Level { key id: Text, pasture: Pasture, guest: Guest? = none }

pub fn Level.chart(self) -> Chart {
  drawn = Chart(@pasture.drawing, @pasture.wearers) catch _ { panic("a pasture is drawn wrongly") }
  Chart { ..drawn, herd: @guest?.herd else drawn.herd }
}

// The number of transfers to aim at.
pub fn Level.par(self) -> Size { @route().size }

// Whether par is the fewest possible, and not just the best known.
pub fn Level.is_par_fewest(self) -> Bool { @guest?.target.is_fewest else true }

// The route that sets par.
pub fn Level.route(self) -> List<Collar> {
  if @guest is some(guest) { return guest.target.route }
  @pasture.own_route.map(((bell, number)) => Collar { bell, cow: number - 1 })
}
