// Pairs that players have made: the search for their par, and the birds that dance them.
import random
import ./duet { Duet }
import ./link { Link }
import ./pair { Pair }
import ./reunion { Couple, Reunion, Shore }
import ./solver
import ./wanderers

pub const deepest_search = 8

// How many duets the search may look at, which takes a second or so on a laptop. The hardest of the
// game's own pairs, the nineteenth, needs 38,000. It isn't a limit on time, so that a pair has the
// same par on every device.
const effort = 400_000

// These rows with their shortest solution, if the search finds one. It can take a few seconds.
pub fn search(rows: Duet) -> Pair? {
  claim if result is some(pair) {
    pair.opening == rows and pair.has_true_par() and pair.par() <= 8
  }

  Pair.of(rows, try solver.shortest(rows, deepest_search, effort))
}

pub fn meet(link: Link) -> Reunion {
  claim result.pair.opening == link.pair.opening
  claim result.is_makers_par == (search(link.pair.opening) is none)
  claim result.pair == (search(link.pair.opening) else link.pair)

  found = search(link.pair.opening)
  Couple { shore, names } = couple_for(link.pair.opening)
  Reunion { shore, names, is_makers_par: found is none, pair: found else link.pair }
}

// The rows choose the birds, so every link to a pair has the same ones.
pub fn couple_for(rows: Duet) -> Couple {
  var seed = 0
  for byte in link.rows_code(rows).bytes { seed = seed *% 31 +% Int(byte) }
  var rng = random.new(seed)
  names = rng.sample(wanderers.names, 2)
  Couple { shore: Shore.all[rng.below(Shore.all.size)], names: (names[0], names[1]) }
}
