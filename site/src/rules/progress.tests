import ./maps { own_levels }
import ./search { legal_moves }

expect [4, 5, 6, 7, 40].map(transfers => flowers_for(transfers, 4)) == [3, 2, 2, 1, 1]

test "only a finished game earns flowers, and a better one earns more" {
  level = own_levels[0]
  var progress = Progress {}
  progress.record(Game(level, moves: level.route()[..1]))
  expect progress.flowers(level) == 0 and progress.resume(level).moves.size == 1

  progress.best[level.id] = 9
  expect progress.flowers(level) == 1
  progress.record(Game(level, moves: level.route()))
  expect progress.best.get(level.id) == 3 and progress.flowers(level) == 3
}

test "a link sets aside a game or an erased one, unless it begins with all its transfers" {
  level = own_levels[0]
  route = level.route()
  is_erased = each(false, true)
  for made in 0..=3 {
    own = Game(level, moves: route[..made])
    var progress = Progress {}
    progress.record(if is_erased { own.restarted() } else { own })
    progress.receive(Game(level, moves: route[..2]))
    expect progress.resume(level) == Game(level, moves: route[..2])
    expect progress.offer(level) == if made == 3 { some(route) } else { none }
    expect progress.offer(own_levels[1]) is none
    expect json.decode<Progress>(json.encode(progress)) == progress
  }
}

type Choices = List<u8> where it.size <= 12

// The proofs stop short of the text that's saved.
test "a game and its scores come back from the saved text" (
  number: u8,
  choices: Choices,
  is_restarted: Bool,
) {
  var progress = Progress {}, game = Game(own_levels[Int(number) % own_levels.size])
  progress.record(Game(own_levels[0], moves: own_levels[0].route()))
  for choice in choices {
    moves = legal_moves(game.herd)
    if not game.herd.is_home() { game.play(moves[Int(choice) % moves.size]) }
  }

  if is_restarted { game = game.restarted() }
  progress.record(game)
  read_back = json.decode<Progress>(json.encode(progress))
  expect read_back == progress and read_back.resume_last(own_levels) == game
}
