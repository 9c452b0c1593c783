// The twelve pastures, in the order they're played. rules/chart.stet explains the drawings.
import ./level { Level, Pasture }

pub const pasture_count = pastures.size

// Each pasture with its own herd.
pub const own_levels: List<Level> = pastures.map(pasture => Level { id: pasture.id, pasture })

// Pastures count from 1.
pub fn pasture_number(level: Level) -> Size {
  1 + (own_levels.find_where(own => own.id == level.pasture.id) else panic("an unknown pasture"))
}

const pastures: List<Pasture> = [
  Pasture {
    id: "fork",
    title: "The Fork",
    story: "A cow with a bell heads for her own barn, and the rest follow the loudest bell they hear. Sort them out before the trail divides.",
    wearers: [(:great, 5), (:middle, 1)],
    own_route: [(:middle, 2), (:middle, 3), (:great, 1)],
    drawing: `


                o---r2--o---o---r1
                                 \
              ^                   g4      ~
                                 /
        ^   ^               r3--g5      ~
                           /
                          o               ~
                         / \
                    o---o   o---o           ~
                   /             \
                  o               o       ~
                 /                 \
                R                   G       ~
      `,
  },
  Pasture {
    id: "great-and-little",
    title: "Great and Little",
    story: "The great bell carries five paces and the little one only three. Close by, the little one can still win.",
    wearers: [(:great, 1), (:little, 6)],
    own_route: [(:little, 4), (:great, 5), (:great, 6), (:little, 1)],
    drawing: `
                      r2--g4--o
                     /         \
            r3--o---o           o---o---r6
                     \         /
                      g5      g1
                       \     /
            ~           o   o           ^   ^
                         \ /
          ~               o                   ^
                         / \
        ~           o---o   o---o
                   /             \
      ~       o---o               o---o
             /                         \
            R                           G
      `,
  },
  Pasture {
    id: "ridge",
    title: "Behind the Ridge",
    story: "Three farms, and only two bells. No sound crosses the ridge, so it can keep two processions apart.",
    wearers: [(:great, 2), (:middle, 1)],
    own_route: [(:middle, 5), (:middle, 1), (:middle, 4), (:great, 5)],
    drawing: `
              o---o---o---r2--g5--l3--o
                     /         \
                    l4          o
                   /             \
                  r1      ^       g6      ~
                   \               \
                    o       ^       o       ~
                   /               /
                  o       ^       o           ~
                   \               \
                    o       ^       o
                   / \               \
              o---o   o               o
             /         \               \
            R           o               G
                         \
                          L
      `,
  },
  Pasture {
    id: "bridge",
    title: "The Narrow Bridge",
    story: "The bridge takes one cow at a time, lowest number first. Its signpost shows who is waiting, and in what order.",
    wearers: [(:great, 1), (:little, 7)],
    own_route: [(:great, 2), (:little, 4), (:great, 3), (:great, 5), (:little, 3)],
    drawing: `
                      ^   ^   ^

            o---g4  l2--o---o       r7--o
                 \ /         \     /
                  r1--o       g3--o
                       \     /
        ~   ~           l6  r5
                         \ /
              ~   ~   ~   =   ~   ~
                           \
                            o---o   ~   ~   ~
                           / \   \
                  o---o---o   o   o---o
                 /           /         \
                R           L           G
      `,
  },
  Pasture {
    id: "switchback",
    title: "The Switchback",
    story: "The trail doubles back under the crags. A leader who rounds the bend too soon leaves her followers in silence.",
    wearers: [(:great, 5), (:middle, 6)],
    own_route: [(:great, 1), (:great, 2), (:great, 4), (:middle, 1), (:middle, 7)],
    drawing: `
          o---o---o---g4--g3--r7
                               \
            ^   ^   ^   ^   ^   l2      ^
                                 \
                                  g5      ^
                                 /
            ~       o---o---l6--r1--o       ^
                   /                 \
          ~       o                   o
                   \                 /
        ~       o---o---o---o---o---o
               /             \       \
      ~       o               o       o
             /               /         \
            R               L           G
      `,
  },
  Pasture {
    id: "gorge",
    title: "Across the Gorge",
    story: "Some cows spent the summer on the wrong bank. Two who meet on a bridge can't pass, so one has to be called back.",
    wearers: [(:great, 1), (:middle, 7)],
    own_route: [(:great, 2), (:great, 1), (:middle, 5), (:great, 4), (:great, 7)],
    drawing: `
          o       r8      ~       g4      o
           \       \             /       /
            o       o   ~       o       l7
             \     /             \     /
              g1--o       ~       r5--o
                   \             /
        ^   ^       r2--=---g3--l6      ^   ^
                   /             \
                  o       ~       o
                 /                 \
                o---o---=---o---o---o
               /               /     \
              o           ~   o       o
             /                 \       \
            R           ~       L       G

                      ~
      `,
  },
  Pasture {
    id: "one-bell",
    title: "One Bell for All",
    story: "Three farms share a single bell. It still rings from inside a barn, and a cow at home can wear it again.",
    wearers: [(:great, 5)],
    own_route: [(:great, 2), (:great, 4), (:great, 1), (:great, 3), (:great, 5), (:great, 3)],
    drawing: `


        ^   ^       o---o---g4--r5      ^   ^
                   /             \
              ^   r3              o           ^
                   \             /
                    o---o---l2--g1
                   /       /     \
                  o       o       o
                 /         \       \
            o---o           o       o---o
           /               /             \
          R               o       ~       G
                           \
                            L       ~

                                  ~
      `,
  },
  Pasture {
    id: "horn",
    title: "Round the Horn",
    story: "At last there's a bell for every farm. The Horn stands between them, and every move takes one from its wearer.",
    wearers: [(:great, 6), (:middle, 1), (:little, 2)],
    own_route: [(:great, 7), (:middle, 4), (:little, 3), (:great, 6), (:little, 5)],
    drawing: `
                      g3--o---r1
                     /         \
            g8      r7          o       g6
             \     /             \     /
              l4--o   ^       ^   o---l5
                 /                 \
                o       ^   ^       r2
                 \                 /
                  o               o       ~
                   \             /
                    o---o---o---o           ~
                   /     \       \
              o---o       o       o---o       ~
             /             \           \
            R               L           G
      `,
  },
  Pasture {
    id: "twin-crags",
    title: "The Twin Crags",
    story: "Two crags cut the pasture into three rooms. What's sorted up here can still be muddled where the trails meet.",
    wearers: [(:great, 9), (:middle, 3), (:little, 5)],
    own_route: [(:little, 7), (:great, 6), (:great, 2), (:middle, 5), (:middle, 4)],
    drawing: `
                      ^   ^   ^

            l7--r6--g5          o---o---l9
             \       \         /       /
              l3  ^   o---o---o   ^   g1
               \         / \         /
                r8  ^   o   g4  ^   r2
                 \     /     \     /
          ~       o---o       o---o
                     / \     / \
        ~           o   o   o   o
                   /     \ /     \
      ~       o---o       o       o---o
             /           /             \
            L           G               R
      `,
  },
  Pasture {
    id: "valleys",
    title: "Three Valleys",
    story: "Each valley is deaf to the next, and two bells can't be everywhere. Don't leave the farthest cows for last.",
    wearers: [(:great, 7), (:middle, 1)],
    own_route: [(:great, 5), (:middle, 3), (:great, 1), (:middle, 5), (:great, 9), (:middle, 7)],
    drawing: `
          g1      ^       g7      ^       r5
           \               \             /
            l2      ^       l9      ^   o
           /               /             \
          r4          ^   r3      ^       l8
           \               \             /
            o---g6          o       o---o
                 \         /       /
                  o---o---o---o---o
                   \ /         \ /
        ~   ~   ~   =   ~   ~   =   ~   ~   ~
                   /             \
              o---o---o---o---o---o---o
             /             \           \
            R               L           G
      `,
  },
  Pasture {
    id: "quiet",
    title: "The Quiet Side",
    story: "The great bell is away at the smith's. Keep the processions close, or the stragglers will drop out of earshot.",
    wearers: [(:middle, 1), (:little, 8)],
    own_route: [(:little, 9), (:middle, 5), (:middle, 4), (:little, 7), (:middle, 9), (:little, 3)],
    drawing: `
          r3--l4--g2--r7      o---o---o---o
             /         \     /         \
            o   ^   ^   o---l6  ^       l1
             \           \             /
              g5      ^   r8  ^       g9
               \         /           /
                o       o       ^   o
                 \     /           /
          ~       o---o       o---o
                 /     \     /     \
        ~       o       o---o       o
               /             \       \
      ~       o               o       o
             /               /         \
            G               L           R
      `,
  },
  Pasture {
    id: "descent",
    title: "The Great Descent",
    story: "Twelve cows, three bells and two bridges, and snow on the way. Keep them moving, or the crossing will jam for good.",
    wearers: [(:great, 8), (:middle, 9), (:little, 12)],
    own_route: [(:little, 1), (:middle, 6), (:great, 9), (:great, 12), (:middle, 10), (:great, 11)],
    drawing: `
          g2--l9--g11 ^   ^   ^   l6--o---r7
           \       \             /       /
            r12     o---l1--g10-o       l5
             \     /     \       \     /
              o---o       r4      r3--o
                   \     / \     /
        ^   ^   ^   o   o   g8  o   ^   ^   ^
                     \ /     \ /
      ~   ~   ~   ~   =   ~   =   ~   ~   ~   ~
                     / \     / \
                o---o   o---o   o---o
               /         \           \
              o           o           o
             /             \           \
            R               L           G
      `,
  },
]
