import ./levels { levels }

expect [4, 5, 6, 7, 40].map(transfers => flowers_for(transfers, 4)) == [3, 2, 2, 1, 1]

test "only a finished game earns flowers, and a better one earns more" {
  level = levels[0]
  var progress = Progress {}
  progress.record(Game(level, moves: level.route()[..1]))
  expect progress.flowers(level) == 0 and progress.resume(level).moves.size == 1

  progress.best[level.id] = 9
  expect progress.flowers(level) == 1
  progress.record(Game(level, moves: level.route()))
  expect progress.best.get(level.id) == 3 and progress.flowers(level) == 3
}
