import ./link { Link, read_transfers }
import ./maps { own_levels }
import ./puzzle { Puzzle, known_level, link_to }
import ./samples { query_a }
import ./search { legal_moves }

fn level_of(query: Str) -> Level {
  link = Link.read(query)
  known_level(link, []) else Puzzle.solve(link)?.level() else panic("no route")
}

fn game_of(query: Str) -> Game {
  game_from(level_of(query), read_transfers(query) else panic("no transfers"))
}

test "a link's transfers are made in order, however they're spelled" {
  game = game_of(
    each("{query_a}&moves=m1.g4", "moves=M01.G4&{query_a}", "{query_a}&moves=m1%2Eg004&from=chat")
  )
  expect game.moves == [Collar { bell: :middle, cow: 0 }, Collar { bell: :great, cow: 3 }]
  expect link_to(game.level).query_with(transfers_of(game)) == "{query_a}&moves=m1.g4"
  expect game.level.id == query_a
}

fn fault_with(moves: Str) -> Fault? {
  _ = game_of("{query_a}&moves={moves}") catch fault { return fault }
  none
}

test fault_with {
  ""                         => :unreadable(:moves)
  "x1"                       => :unreadable(:moves)
  "g"                        => :unreadable(:moves)
  "1"                        => :unreadable(:moves)
  "g1..g2"                   => :unreadable(:moves)
  "g1."                      => :unreadable(:moves)
  "g1g2"                     => :unreadable(:moves)
  "g-1"                      => :unreadable(:moves)
  "g+1"                      => :unreadable(:moves)
  "é1"                       => :unreadable(:moves)
  "g99999999999999999999999" => :unreadable(:moves)
  "g1&moves=g1"              => :repeated(:moves)
  "l1"                       => :no_such_bell(1, :little)
  "g1.g2.l3.g9"              => :no_such_bell(3, :little)
  "g0"                       => :no_such_taker(1, 0)
  "g5"                       => none
  "g6"                       => :no_such_taker(1, 6)
  "g1.m6"                    => :no_such_taker(2, 6)
  "g2"                       => :already_belled(1, 2)
  "g4"                       => :already_belled(1, 4)
  "g1.g1"                    => :already_belled(2, 1)
  "g1.m2"                    => none
  "g1.g2.g3"                 => none
  "g1.g2.g3.g1"              => :finished
  "g1.g2.g3.g1.g2"           => :already_home(5)
}

type Choices = List<u8> where it.size <= 30

test "any unfinished game comes back from its link's text" (number: u8, choices: Choices) {
  set_time_limit(120s)
  at = Int(number) % (own_levels.size + 1)
  var game = Game(own_levels.get(at) else level_of(query_a))
  for choice in choices {
    moves = legal_moves(game.herd)
    game.play(moves[Int(choice) % moves.size])
    if game.herd.is_home() { game = game.undone() }
  }

  if not game.moves.is_empty() {
    expect game_of(link_to(game.level).query_with(transfers_of(game))) == game
  }
}
