part of planner

// The requests up to one of a rank are among those of that rank and above, so they fit if those do.
proof fn first_ones_fit(
  terms: Terms,
  requests: [Request],
  ranked: [Request],
  last: Int,
  rank: Int,
) {
  require is_permutation(requests, ranked), is_ranked(ranked)
  require 0 <= last < ranked.size, ranked[last].job.rank >= rank
  require still_fit(terms, requests.filter(other => other.job.rank >= rank))
  claim still_fit(terms, ranked[..last + 1])

  first = ranked[..last + 1]
  rest = ranked[last + 1..].filter(other => other.job.rank >= rank)
  part_fits(terms, requests.filter(other => other.job.rank >= rank), first, rest)
}

proof fn part_fits(terms: Terms, whole: [Request], part: [Request], rest: [Request]) {
  require is_permutation(whole, part + rest), still_fit(terms, whole)
  claim still_fit(terms, part)
}

spec fn is_ranked(requests: [Request]) -> Bool {
  every j in 0..requests.size {
    every i in 0..j { requests[i].job.rank >= requests[j].job.rank }
  }
}
