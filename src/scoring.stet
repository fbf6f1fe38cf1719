// Keeps the diary's scores. A loaf's score is how many of the family's memories it satisfies.
import ./game { Entry, Game }

// Scores the loaves of a game that goes on. This is given only the diary, so a score can't tell the
// players anything new of a relative's memory.
pub fn so_far(loaves: [Entry], player_count: Size, family_size: Size) -> List<Int?> {
  loaves.map(entry => known_score(entry, player_count, family_size))
}

// Returns none until every player has compared the loaf, and what was said of it settles its score.
fn known_score(entry: Entry, player_count: Size, family_size: Size) -> Int? {
  verdicts = List.filled_by(family_size, member => verdict(entry, member))
  if verdicts[..player_count].has(none) { return none }

  // The loaf hasn't won, so if it satisfies all the others, it can't satisfy one who is silent.
  score = verdicts.count(said => said == true)
  if not verdicts.has(none) or score == family_size - 1 { score } else { none }
}

// Returns whether someone found the loaf just like hers, or none if they haven't compared it.
fn verdict(entry: Entry, member: Size) -> Bool? {
  said = try entry.remarks.first_where(remark => remark.speaker == member)
  said.comparison.progress is :right
}

// Scores every loaf. The game has to be over, since this draws on every memory.
pub fn at_the_end(played: Game) -> List<Int?> {
  proved require played.outcome() is not none

  memories = List.filled_by(played.family_size(), member => played.memory_of(member))
  List.filled_by(played.diary.size, at => {
    some(memories.count(memory => memory.is_satisfied_by(played.loaf(at + 1))))
  })
}

pub data Best { loaf_number: Int, score: Int }

// Returns the latest of the loaves with the highest score, or none if no score is above 0.
pub fn best(scores: [Int?]) -> Best? {
  var found: Best? = none
  for at, shown in scores {
    if shown is some(score) and score >= (found?.score else 1) {
      found = Best { loaf_number: at + 1, score }
    }
  }

  found
}
