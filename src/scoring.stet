// Keeps the diary's scores. A loaf's score is how many of the family's memories it satisfies.
part proofs/true_scores

import ./game { Entry, Game }
import ./memory { Memory }
import ./oven { Loaf }

// What the diary shows under a loaf. If it isn't exact, the loaf satisfies at least that many.
pub data Score { count: Int, is_exact: Bool }

// The score of the loaf at this position in the diary.
pub spec fn true_score(played: Game, at: Int) -> Int {
  loaf = oven.bake(played.diary[at].recipe)
  played.dealt().memories.count(memory => memory.is_satisfied_by(loaf))
}

// Whether every loaf of the game has its true score, and none says "at least".
pub spec fn are_exact(scores: [Score?], played: Game) -> Bool {
  scores.size == played.diary.size and every at, shown in scores {
    shown is some(score) and score.is_exact and score.count == true_score(played, at)
  }
}

// Scores the loaves of a game that goes on. This is given only the diary, so a score can't tell the
// players anything new of a relative's memory.
pub fn so_far(loaves: [Entry], player_count: Size, family_size: Size) -> List<Score?> {
  require player_count <= family_size

  // A score waits for every player's comparison, and is exact once it has the whole family's.
  claim result.size == loaves.size
  claim every at, entry in loaves {
    if result[at] is not none { have_compared(entry, player_count) }
  }

  claim every at, entry in loaves {
    if have_compared(entry, family_size) { result[at] is some(score) and score.is_exact }
  }

  loaves.map(entry => known_score(entry, player_count, family_size))
}

// Whether the first `count` of the family have all compared the loaf.
spec fn have_compared(entry: Entry, count: Int) -> Bool {
  every member in 0..count {
    any remark in entry.remarks { remark.speaker == member }
  }
}

// Returns none until every player has compared the loaf, and in place of "at least 0".
fn known_score(entry: Entry, player_count: Size, family_size: Size) -> Score? {
  verdicts = verdicts_on(entry, family_size)
  if verdicts[..player_count].has(none) { return none }

  // The loaf hasn't won, so if it satisfies all the others, it can't satisfy one who is silent.
  count = verdicts.count(said => said == true)
  is_exact = not verdicts.has(none) or count == family_size - 1
  if is_exact or count > 0 { Score { count, is_exact } } else { none }
}

// Returns whether each of the family found the loaf just like hers, if they've compared it.
fn verdicts_on(entry: Entry, family_size: Size) -> List<Bool?> {
  List.filled_by(family_size, member => {
    said = try entry.remarks.first_where(remark => remark.speaker == member)
    some(said.comparison.progress is :right)
  })
}

// Scores every loaf. The game has to be over, since this draws on every memory.
pub fn at_the_end(played: Game) -> List<Score?> {
  proved require played.outcome() is not none

  claim are_exact(result, played)

  memories = List.filled_by(played.family_size(), member => played.memory_of(member))
  List.filled_by(played.diary.size, at => some(exact_score(memories, played.loaf(at + 1))))
}

fn exact_score(memories: [Memory], loaf: Loaf) -> Score {
  Score { count: memories.count(memory => memory.is_satisfied_by(loaf)), is_exact: true }
}

pub data Best { loaf_number: Int, score: Score }

// Whether the loaf has that score, no other loaf beats it, and no later one equals it.
pub spec fn is_best(named: Best, scores: [Score?]) -> Bool {
  1 <= named.loaf_number <= scores.size
    and scores[named.loaf_number - 1] == named.score
    and every at, shown in scores {
      if shown is some(score) {
        if at < named.loaf_number {
          score.count <= named.score.count
        } else {
          score.count < named.score.count
        }
      }
    }
}

// Returns the latest of the loaves with the highest score, exact or not, or none if none is
// above 0.
pub fn best(scores: [Score?]) -> Best? {
  claim (result is none) == every shown in scores { (shown?.count else 0) <= 0 }
  claim if result is some(named) { is_best(named, scores) }

  var found: Best? = none
  for at, shown in scores {
    if shown is some(score) and score.count >= (found?.score.count else 1) {
      found = Best { loaf_number: at + 1, score }
    }
  }

  found
}
