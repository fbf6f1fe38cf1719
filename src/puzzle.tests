test "each of the family remembers a different quality" (seed: Int, family_size: FamilySize) {
  qualities = deal(seed, family_size).memories.map(memory => memory.quality)
  expect Set.of(qualities).size == family_size
}

test "five amounts are lost, and filling them in wins" (seed: Int, family_size: FamilySize) {
  puzzle = deal(seed, family_size)
  lost = Item.all.filter(item => puzzle.card.line(item) is not :legible(_))
  expect lost.size == 5

  var attempt = puzzle.card.best_guess()
  expect not puzzle.is_solved_by(attempt)
  for item in lost { attempt = attempt.changed(item, puzzle.original.notch(item)) }
  expect puzzle.is_solved_by(attempt)
}

test "no two changes win" (seed: Int, family_size: FamilySize) {
  puzzle = deal(seed, family_size)
  var attempts: List<Recipe> = [puzzle.card.best_guess()]
  for _ in 0..2 {
    for start in copy attempts {
      for item in Item.all {
        for notch in -2..=2 { attempts.push(start.changed(item, notch)) }
      }
    }
  }

  expect not attempts.any(attempt => puzzle.is_solved_by(attempt))
}
