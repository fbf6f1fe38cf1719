// The smudged recipe card.
import random { Rng }
import ./recipe { Item, Notch, Recipe }

// What can be read of one line. The amount may be lost, but not her note in the margin.
pub type Line = legible(Notch) | more_than_usual | less_than_usual | smudged

pub type Card { lines: [Line; 7] }

pub fn Card.line(self, item: Item) -> Line { @lines[Int(item)] }

pub spec fn Card.is_true_of(self, original: Recipe) -> Bool {
  every item: Item {
    match @line(item) {
      :legible(notch) => original.notch(item) == notch
      :more_than_usual => item.amount(original.notch(item)) > item.usual
      :less_than_usual => item.amount(original.notch(item)) < item.usual
      :smudged => true
    }
  }
}

// Writes out the recipe and smudges some of its amounts. The first of those may keep a note.
pub fn smudge(edit rng: Rng, original: Recipe, smudge_count: Size) -> Card {
  claim result.is_true_of(original)

  lost = rng.sample(Item.all, smudge_count)
  var card = Card { lines: [:smudged; 7] }
  for item in Item.all {
    card.lines[Int(item)] = match lost.find(item) {
      none => :legible(original.notch(item))
      some(0) => margin_note(original.notch(item))
      some(_) => :smudged
    }
  }

  card
}

fn margin_note(notch: Notch) -> Line {
  if notch > 0 { :more_than_usual } else if notch < 0 { :less_than_usual } else { :smudged }
}

// The recipe that follows all that can be read, and is otherwise as usual as it can be.
pub fn Card.best_guess(self) -> Recipe {
  claim @is_true_of(result)

  var guess = recipe.usual
  for item in Item.all { guess = guess.changed(item, @line(item).best_guess()) }
  guess
}

fn Line.best_guess(self) -> Notch {
  match self {
    :legible(notch) => notch
    :more_than_usual => 1
    :less_than_usual => -1
    :smudged => 0
  }
}
