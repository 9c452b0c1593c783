// Remembers guest herds, and which level this tab is on. Their games are saved by on_show.stet.
import storage
import ./rules/herdbook { Herdbook }
import ./rules/level { Level }
import ./rules/maps { own_levels }
import ./rules/puzzle { Puzzle }

live book_slot = storage.slot("who-wears-the-bell.herds", Herdbook {})
pub live book = @book_slot.value

// The id of this tab's level, even if it's a guest's: the key is older than guests are. No game is
// lost if it can't be saved, so that needs no notice.
live tab_id_slot =
  storage.slot<Text?>("who-wears-the-bell.pasture", none, area: :tab, shows_notice: false)

pub live tab_level_id = @tab_id_slot.value

// This tab's herd, if it's a guest. Until it's been played, it may be saved nowhere else.
live tab_puzzle_slot =
  storage.slot<Puzzle?>("who-wears-the-bell.guest", none, area: :tab, shows_notice: false)

// The levels that a tab may open with.
pub fn opening_levels() -> List<Level> {
  own_levels + [@tab_puzzle_slot.value, @book.latest].filter_map(puzzle => (try puzzle).level())
}

// A reload returns to this level.
pub fn note_tab_level(level: Level) {
  @tab_id_slot.set(level.id)
  @tab_puzzle_slot.set(Puzzle.from(level))
}

// A new tab may open with this level.
pub fn note_latest(level: Level) {
  if Puzzle.from(level) is some(puzzle) { @book_slot.change(it => it.latest = copy puzzle) }
}

// A guest goes first in "Your herds".
pub fn note_transfer(level: Level) {
  if Puzzle.from(level) is some(puzzle) { @book_slot.change(it => it.note_transfer(puzzle)) }
}
