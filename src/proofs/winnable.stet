// Proves that every game can be won within its Sundays, by playing it through the rules that
// players go through. The server never runs this code.
part of game

// A family that bakes her amounts, one after another, is never refused and always wins.
pub fn can_be_won(dealt: Puzzle, relative_count: Size) -> Bool {
  require relative_count < dealt.memories.size

  claim succeeds and result
  claim never panics
  claim terminates

  var played = Game(dealt, relative_count)
  for at, item in Item.all {
    invariant played.puzzle == dealt and played.diary.size <= 1 + at
    invariant every player: Size { not played.owes_comparison(player) }
    invariant played.outcome() == :won or every done in Item.all[..at] {
      played.latest().recipe.notch(done) == dealt.original.notch(done)
    }

    hers = dealt.original.notch(item)
    if played.outcome() is none and played.latest().recipe.notch(item) != hers {
      played.change(played.baker, item, hers)
      compare_all(edit played)
    }
  }

  played.outcome() == :won
}

fn compare_all(edit played: Game) {
  spec was = old played
  claim succeeds
  claim played.puzzle == was.puzzle and played.diary.size == was.diary.size
  claim played.latest().recipe == was.latest().recipe
  claim every player: Size { not played.owes_comparison(player) }

  for player in 0..played.player_count {
    if played.owes_comparison(player) { _ = played.compare(player, 1, "") }
  }
}
