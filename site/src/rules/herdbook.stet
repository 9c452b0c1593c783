// The guest herds that are remembered between visits. Their games and scores are in Progress. This
// is saved apart from that, so a tab that's still running an older page can't drop it.
import json { Json }
import ./puzzle { Puzzle }

// `played` has every one on which there's been a transfer, latest transfer first. `latest` is the
// last to be opened or saved, which a new tab may need.
pub data Herdbook { played: List<Puzzle> = [], latest: Puzzle? = none }

Herdbook is Json

pub fn Herdbook.note_transfer(edit self, puzzle: Puzzle) {
  claim @played == [puzzle] + (old @played).filter(other => other.query != puzzle.query)

  @played.retain(other => other.query != puzzle.query)
  @played.insert(0, puzzle)
}

pub fn Herdbook.puzzles(self) -> List<Puzzle> {
  if @latest is some(puzzle) { [puzzle] + @played } else { @played }
}
