import ./levels { levels }
import ./search { legal_moves }
import ./bells

test "after any first move, there's a plan that brings everyone home" {
  set_time_limit(120s)
  level = levels[each(0..levels.size)]
  for first in legal_moves(level.chart().herd) {
    plan = plan_for(Game(level, moves: [first]), []) else []
    finished = Game(level, moves: plan)
    expect plan.first() == first and finished.moves == plan and finished.herd.is_home()
  }
}

test "a plan is dropped once the player leaves it" {
  game = Game(levels[0], moves: [Collar { bell: :great, cow: 3 }])
  expect plan_for(game, levels[0].route()) == plan_for(game, [])
}

test "there's a hint when the bridges are crowded, but can be cleared" {
  moves = [(bells.Bell.little, 4), (:middle, 1), (:great, 9), (:great, 8)]
  game = Game(levels[11], moves: moves.map(((bell, cow)) => Collar { bell, cow }))
  expect plan_for(game, []) is not none
}
