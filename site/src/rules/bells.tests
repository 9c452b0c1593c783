import ./geometry { Point, Ridge }
import ./mountain { Place }

// Nine places in a row, a pace apart.
fn straight_trail(ridges: [Ridge] = []) -> Mountain {
  places = List.filled_by(9, at => {
    Place {
      point: Point { x: 2 * at, y: 2 },
      ground: :grass,
      neighbors: [max(at - 1, 0), min(at + 1, 8)],
    }
  })

  Mountain(places, ridges)
}

fn winners(peals: [Peal], mountain: Mountain) -> Text {
  List.filled_by(9, place => "{loudest(peals, mountain, place)?.bell.name else "-"}").join(" ")
}

test "a bell fades with each pace" {
  peal = Peal { bell: :middle, place: 1 }
  mountain = straight_trail()
  expect List.filled_by(9, place => peal.loudness(mountain, place)) == [4, 5, 4, 3, 2, 1, 0, 0, 0]
}

test "a little bell wins close by, and the great one wins a tie" {
  var peals = [Peal { bell: :great, place: 0 }, Peal { bell: :little, place: 4 }]
  if each(false, true) { peals.reverse() }
  expect winners(peals, straight_trail()) == "great great great great little little little little -"
}

test "behind a ridge, only the bell on that side is heard" {
  peals = [Peal { bell: :great, place: 1 }, Peal { bell: :little, place: 6 }]
  ridge = Ridge { from: Point { x: 3, y: 1 }, to: Point { x: 3, y: 3 } }
  expect winners(peals, straight_trail(ridges: [ridge]))
    == "great great - little little little little little little"
}
