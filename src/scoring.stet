// Keeps the diary's scores. A loaf's score is how many of the family's memories it satisfies.
part proofs/true_scores

import ./game { Entry, Game }
import ./memory { Memory }
import ./oven { Loaf }

// The score of the loaf at this position in the diary.
pub spec fn true_score(played: Game, at: Int) -> Int {
  loaf = oven.bake(played.diary[at].recipe)
  played.dealt().memories.count(memory => memory.is_satisfied_by(loaf))
}

// Scores the loaves of a game that goes on. This is given only the diary, so a score can't tell the
// players anything new of a relative's memory.
pub fn so_far(loaves: [Entry], player_count: Size, family_size: Size) -> List<Int?> {
  require player_count <= family_size

  // A score waits for every player's comparison, and never for more than the whole family's.
  claim result.size == loaves.size
  claim every at, entry in loaves {
    if result[at] is not none {
      have_compared(entry, player_count)
    } else {
      not have_compared(entry, family_size)
    }
  }

  loaves.map(entry => known_score(entry, player_count, family_size))
}

// Whether the first `count` of the family have all compared the loaf.
spec fn have_compared(entry: Entry, count: Int) -> Bool {
  every member in 0..count {
    any remark in entry.remarks { remark.speaker == member }
  }
}

// Returns none until every player has compared the loaf, and what was said of it settles its score.
fn known_score(entry: Entry, player_count: Size, family_size: Size) -> Int? {
  verdicts = verdicts_on(entry, family_size)
  if verdicts[..player_count].has(none) { return none }

  // The loaf hasn't won, so if it satisfies all the others, it can't satisfy one who is silent.
  score = verdicts.count(said => said == true)
  if not verdicts.has(none) or score == family_size - 1 { score } else { none }
}

// Returns whether each of the family found the loaf just like hers, if they've compared it.
fn verdicts_on(entry: Entry, family_size: Size) -> List<Bool?> {
  List.filled_by(family_size, member => {
    said = try entry.remarks.first_where(remark => remark.speaker == member)
    some(said.comparison.progress is :right)
  })
}

// Scores every loaf. The game has to be over, since this draws on every memory.
pub fn at_the_end(played: Game) -> List<Int?> {
  proved require played.outcome() is not none

  claim result.size == played.diary.size
  claim every at, score in result { score == true_score(played, at) }

  memories = List.filled_by(played.family_size(), member => played.memory_of(member))
  List.filled_by(played.diary.size, at => some(satisfied_count(memories, played.loaf(at + 1))))
}

fn satisfied_count(memories: [Memory], loaf: Loaf) -> Int {
  memories.count(memory => memory.is_satisfied_by(loaf))
}

pub data Best { loaf_number: Int, score: Int }

// Whether the loaf has that score, no other loaf beats it, and no later one equals it.
pub spec fn is_best(named: Best, scores: [Int?]) -> Bool {
  1 <= named.loaf_number <= scores.size
    and scores[named.loaf_number - 1] == named.score
    and every at, shown in scores {
      if shown is some(score) {
        if at < named.loaf_number { score <= named.score } else { score < named.score }
      }
    }
}

// Returns the latest of the loaves with the highest score, or none if no score is above 0.
pub fn best(scores: [Int?]) -> Best? {
  claim (result is none) == every shown in scores { (shown else 0) <= 0 }
  claim if result is some(named) { is_best(named, scores) }

  var found: Best? = none
  for at, shown in scores {
    if shown is some(score) and score >= (found?.score else 1) {
      found = Best { loaf_number: at + 1, score }
    }
  }

  found
}
