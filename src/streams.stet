// Says which of a seed's random streams is whose. Each job has its own, so that none can disturb
// another, and renumbering them would change the sheets.
//
//   0         finds the first round
//   1 to 6    deal the letters and firms of rounds 1 to 6
//   8 to 12   find rounds 2 to 6
import parallel
import random { Rng }
import ./race { Round, most_rounds }

pub fn for_search(seed: Int, round: Round) -> Rng {
  random.stream(seed, if round == 1 { 0 } else { most_rounds + round })
}

pub fn for_deal(seed: Int, round: Round) -> Rng { random.stream(seed, round) }

// Runs `count` searches in parallel. Each gets a stream of its own, so what they find doesn't
// depend on the number of cores.
pub fn side_by_side<T>(edit rng: Rng, count: Size, search: pure fn(edit Rng, Int) -> T) -> List<T> {
  shared_seed = rng.next()
  parallel.filled_by(count, i => {
    var own_rng = random.stream(shared_seed, i)
    search(edit own_rng, i)
  })
}
