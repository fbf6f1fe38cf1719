// Keeps the diary's scores. A loaf's score is how many of the family's memories it satisfies.
import ./game { Game }

// Scores every loaf. The game has to be over, since this draws on every memory.
pub fn at_the_end(played: Game) -> List<Int?> {
  proved require played.outcome() is not none

  memories = List.filled_by(played.family_size(), member => played.memory_of(member))
  List.filled_by(played.diary.size, at => {
    some(memories.count(memory => memory.is_satisfied_by(played.loaf(at + 1))))
  })
}

pub data Best { loaf_number: Int, score: Int }

// Returns the latest of the loaves with the highest score, or none if no score is above 0.
pub fn best(scores: [Int?]) -> Best? {
  var found: Best? = none
  for at, shown in scores {
    if shown is some(score) and score >= (found?.score else 1) {
      found = Best { loaf_number: at + 1, score }
    }
  }

  found
}
