test "no two jobs of a match share a stream" (seed: u32) {
  var firsts = Set<u64>()
  for round in 1..=most_rounds {
    var search = for_search(seed, round), deal = for_deal(seed, round)
    firsts.extend([search.next(), deal.next()])
  }

  expect firsts.size == 2 * most_rounds
}
