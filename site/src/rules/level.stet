import ./bells { Bell }
import ./chart { Chart }
import ./herd { Collar }

// `id` names the level in saved games. `wearers` and `shortest` name cows by the numbers they wear.
pub data Level {
  key id: Text,
  title: Text,
  story: Text,
  wearers: List<(Bell, Size)>,
  shortest: List<(Bell, Size)>,
  drawing: Text,
}

pub fn Level.chart(self) -> Chart {
  Chart(@drawing, @wearers) catch _ { panic("a level is drawn wrongly") }
}

// The fewest transfers that can bring everyone home.
pub fn Level.par(self) -> Size { @shortest.size }

pub fn Level.route(self) -> List<Collar> {
  @shortest.map(((bell, number)) => Collar { bell, cow: number - 1 })
}
