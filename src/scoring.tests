fn exactly(count: Int) -> Score { Score { count, is_exact: true } }

fn at_least(count: Int) -> Score { Score { count, is_exact: false } }

// Returns the best loaf's number and score, if every score that's shown is exact.
fn best_of_exact(counts: [Int?]) -> (Int, Score)? {
  named = try best(counts.map(shown => shown.map(count => exactly(count))))
  (named.loaf_number, named.score)
}

test best_of_exact {
  []                 => none
  [none, none]       => none
  [0, none, 0]       => none
  [1, 0]             => (1, exactly(1))
  [none, 1, 2, 2, 0] => (4, exactly(2))
  [2, 1, none, 2, 1] => (4, exactly(2))
  [none, 3, 1, 2]    => (2, exactly(3))
}

test best {
  [exactly(1), at_least(2)] => Best { loaf_number: 2, score: at_least(2) }
  [exactly(2), at_least(1)] => Best { loaf_number: 1, score: exactly(2) }
  [exactly(2), at_least(2)] => Best { loaf_number: 2, score: at_least(2) }
  [at_least(2), exactly(2)] => Best { loaf_number: 2, score: exactly(2) }
}
