// Deals one game's secrets: her recipe, what's left of its card, and the family's memories.
import random { Rng }
import ./card { Card }
import ./memory { Memory }
import ./oven { Quality }
import ./recipe { Item, Recipe }

pub const min_family_size = 2
pub const max_family_size = 6  // There's a quality for each.
const smudge_count = 5

pub type FamilySize = Int where min_family_size <= it <= max_family_size

pub type Puzzle {
  pub readonly original: Recipe,
  pub readonly card: Card,
  pub readonly memories: List<Memory>,
}
  claim min_family_size <= @memories.size <= max_family_size

  // No two of the family remember the same quality.
  claim every later in 0..@memories.size {
    every earlier in 0..later { @memories[earlier].quality != @memories[later].quality }
  }

  // What can be read on the card is true.
  claim @card.is_true_of(@original)

  // Each memory is of her loaf, so a loaf that's closer to a memory is "closer to hers".
  claim every memory in @memories {
    memory.strength == oven.bake(@original).strength(memory.quality)
  }

  // There's a winning recipe, and like any Recipe, it has only allowed amounts.
  claim every memory in @memories { memory.is_satisfied_by(oven.bake(@original)) }

pub fn Puzzle.is_solved_by(self, attempt: Recipe) -> Bool {
  claim result == every memory in @memories { memory.is_satisfied_by(oven.bake(attempt)) }

  loaf = oven.bake(attempt)
  @memories.all(memory => memory.is_satisfied_by(loaf))
}

pub fn deal(seed: Int, family_size: FamilySize) -> Puzzle {
  claim result.memories.size == family_size

  // The game isn't over before it has begun.
  claim not result.is_solved_by(result.card.best_guess())

  var rng = random.new(seed)
  loop {
    puzzle = draw(edit rng, family_size)
    if not puzzle.is_too_easy() { return puzzle }
  }
}

fn draw(edit rng: Rng, family_size: FamilySize) -> Puzzle {
  claim result.memories.size == family_size

  var original = recipe.usual
  for item in Item.all { original = original.changed(item, rng.between(-2, 2)) }
  loaf = oven.bake(original)
  Puzzle {
    original,
    card: card.smudge(edit rng, original, smudge_count),
    memories: rng.sample(Quality.all, family_size)
      .map(quality => Memory { quality, strength: loaf.strength(quality) }),
  }
}

// A puzzle is too easy if two lucky changes to the best guess at the card would win. Changing an
// item to the amount that it has is among those tried, so this covers fewer changes too.
fn Puzzle.is_too_easy(self) -> Bool {
  neighbors(@card.best_guess()).any(near => neighbors(near).any(attempt => @is_solved_by(attempt)))
}

fn neighbors(start: Recipe) -> List<Recipe> {
  Item.all.flat_map(item => recipe.notches.map(notch => start.changed(item, notch)))
}
