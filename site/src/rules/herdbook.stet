// The guest herds that are remembered between visits. Their games and scores are in Progress. This
// is saved apart from that, so a tab that's still running an older page can't drop it.
import json { Json }
import ./puzzle { Puzzle }

// `latest` is the last one to be opened or played, which a new tab may need.
pub data Herdbook { latest: Puzzle? = none }

Herdbook is Json

pub fn Herdbook.puzzles(self) -> List<Puzzle> {
  if @latest is some(puzzle) { [puzzle] } else { [] }
}
