// The herds that many tests use, as their links' queries.

// Pasture 1's own herd.
pub const query_own = "pasture=1&herd=r5.r2.r7.g6.g8&bells=5.1"

// Another herd on pasture 1. The transfers g1.g2.g3.g1 bring it home, and none do so in fewer.
pub const query_a = "pasture=1&herd=g7.g11.r2.r5.r1&bells=2.4"

// A herd on pasture 7, which has one bell. It takes seven transfers.
pub const query_one_bell = "pasture=7&herd=g4.r10.l6.g11.r20&bells=4"
