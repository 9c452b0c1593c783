// Reads the link in the tab's address, takes it out, and writes the addresses that are copied.
import browser
import router
import ./rules/game { Game }
import ./rules/level { Level }
import ./rules/link { is_link }
import ./rules/puzzle { link_to }
import ./rules/sending { transfers_of }

live whole = router.url.cut('#').0
live path: Text = @whole.cut('?').0
live query: Text = @whole.cut('?').1 else ""

// The address's query, if it's a link.
pub fn link_query() -> Text? {
  if is_link(@query) { @query } else { none }
}

// If the link stayed in the address, a reload would go back to it from wherever the tab had gone.
pub fn drop_link() {
  if is_link(@query) { router.replace(Href.on_this_site(@path) else "/") }
}

// The whole address of a level's herd, as it starts.
pub fn of_level(level: Level) -> Text { with_query(link_to(level).query()) }

// The same, with the transfers so far.
pub fn of_game(game: Game) -> Text {
  with_query(link_to(game.level).query_with(transfers_of(game)))
}

fn with_query(search: Str) -> Text { "{window.origin}{@path}?{search}" }
