import ./puzzle { FamilySize }

test sunday_of {
  1  => 0
  2  => 1
  4  => 1
  5  => 2
  13 => 4
}

// Takes a turn, and has everyone compare the loaf with the first.
fn Game.play(edit self, baker: Size, item: Item, notch: Notch) {
  @change(baker, item, notch)
  for player in @tasters() { _ = @compare(player, 1, "") }
}

// Changes one item after another to the goal's, until the game ends.
fn Game.bake_toward(edit self, goal: Recipe) {
  for item in Item.all {
    if @outcome() is none and @latest().recipe.notch(item) != goal.notch(item) {
      @play(@baker, item, goal.notch(item))
    }
  }
}

test "every game can be won in its Sundays" (seed: Int, family_size: FamilySize) {
  dealt = puzzle.deal(seed, family_size)
  var game = Game(dealt, relative_count: each(0..family_size))
  expect game.original() is none
  game.bake_toward(dealt.original)
  expect game.outcome() == :won
  expect game.original() == dealt.original
  expect game.change(game.baker, :rye, 0) fails Refusal.over
}

test "a recipe that isn't hers wins if it satisfies every memory" {
  dealt = puzzle.deal(1, 2)  // They remember the height and the moisture, which honey leaves alone.
  var game = Game(dealt)
  game.play(0, :honey, 2)
  game.bake_toward(dealt.original.changed(:honey, 2))
  expect game.outcome() == :won
  expect game.latest().recipe != dealt.original
}

test "players take turns, until the Sundays run out" {
  var game = Game(puzzle.deal(1, 3))
  start = game.latest().recipe.notch(:honey)
  other = if start == 0 { 1 } else { 0 }
  expect game.change(1, :honey, other) fails Refusal.not_your_turn
  expect game.change(0, :honey, start) fails Refusal.no_change

  for turn in 0..12 {
    expect game.outcome() is none
    game.play(turn % 3, :honey, if turn % 2 == 0 { other } else { start })
  }

  expect game.outcome() == :out_of_sundays
}

test "the oven waits until everyone has compared the loaf once, with an earlier one" {
  var game = Game(puzzle.deal(1, 3))
  expect game.compare(0, 1, "") fails Refusal.no_comparison_due
  game.change(0, :baking, -1)

  expect game.compare(0, each(-1, 0, 2, 3), "") fails Refusal.not_earlier
  expect game.compare(0, 1, "").comparison
    == Comparison { quality: :moisture, direction: :more, progress: :right }
  expect game.compare(0, 1, "") fails Refusal.no_comparison_due
  expect game.tasters() == [1, 2]
  expect game.change(1, :rye, 2) fails Refusal.still_tasting

  for player in [1, 2] { _ = game.compare(player, 1, "") }
  expect game.change(1, :rye, 2) succeeds
}

test "a game that's called off is over, even in the middle of a tasting" {
  dealt = puzzle.deal(1, 3)
  var game = Game(dealt)
  game.change(0, :baking, -1)
  game.call_off()
  expect game.outcome() == :called_off and game.original() == dealt.original
  expect game.compare(0, 1, "") fails Refusal.no_comparison_due
  expect game.change(1, :rye, 2) fails Refusal.over
}

test "a game that's been won can't be called off" {
  dealt = puzzle.deal(1, 3)
  var game = Game(dealt)
  game.bake_toward(dealt.original)
  expect game.call_off() fails Refusal.over
  expect game.outcome() == :won
}

test "relatives never bake, and the oven doesn't wait for them" {
  var game = Game(puzzle.deal(1, 4), relative_count: 2)
  for turn in 0..4 {
    notch = if turn % 2 == 0 { 2 } else { -2 }
    expect game.change(each(2, 3), :honey, notch) fails Refusal.not_your_turn
    game.change(turn % 2, :honey, notch)
    expect game.tasters() == [0, 1]
    expect game.compare(2, 1, "") fails Refusal.no_comparison_due
    for player in [0, 1] { _ = game.compare(player, 1, "") }
  }
}

test "a loaf that satisfies every player doesn't win without the relatives" {
  var game = Game(puzzle.deal(1, 3), relative_count: 2)
  game.play(0, :baking, -1)
  expect game.memory_of(0).is_satisfied_by(game.loaf(2))
  expect game.outcome() is none
}

test "a relative answers once for each Sunday, and an unused answer isn't carried over" {
  (asked_at, next) = each((2, some(5)), (4, some(5)), (5, some(8)), (10, some(11)), (11, none))
  var game = Game(puzzle.deal(1, 3), relative_count: 2)
  for loaf in 2..=12 {
    game.play(0, :honey, if loaf % 2 == 0 { 2 } else { -2 })
    if loaf == asked_at { expect game.ask(1, loaf - 1).speaker == 1 }
    if loaf == next { expect game.ask(1, 1) succeeds }
    if asked_at <= loaf < (next else 13) {
      expect game.ask(1, 1) fails Refusal.already_answered(next)
    }
  }

  expect game.ask(2, 1) succeeds
  expect game.ask(2, 1) fails Refusal.already_answered(none)
}

test "asking needs an earlier loaf and a game that goes on, and holds nothing up" {
  var game = Game(puzzle.deal(1, 3), relative_count: 2)
  expect game.ask(1, each(0, 1)) fails Refusal.no_such_earlier_loaf
  game.change(0, :baking, -1)
  expect game.ask(1, each(-1, 0, 2, 3)) fails Refusal.no_such_earlier_loaf

  expect game.ask(1, 1).comparison
    == Comparison { quality: :color, direction: :less, progress: :closer }
  expect game.tasters() == [0]
  game.call_off()
  expect game.ask(2, 1) fails Refusal.over
}
