// Proves that a score that's worked out from what was said is true of its loaf. The server never
// runs this code.
part of scoring

pub proof fn scores_so_far_are_true(played: Game, at: Size) {
  require played.outcome() is none, at < played.diary.size

  claim if so_far(played.diary, played.player_count, played.family_size())[at] is some(score) {
    if score.is_exact {
      score.count == true_score(played, at)
    } else {
      score.count <= true_score(played, at)
    }
  }

  spec entry = played.diary[at]
  spec loaf = oven.bake(entry.recipe)
  spec memories = played.dealt().memories
  prove not played.dealt().is_solved_by(entry.recipe)
  counting(verdicts_on(entry, played.family_size()), memories, loaf)
}

// Whether this one of the family has said, in person or by letter, that the loaf is just like hers.
spec fn is_pleased(entry: Entry, member: Int) -> Bool {
  any remark in entry.remarks {
    remark.speaker == member and remark.comparison.progress is :right
  }
}

spec fn pleased_count(entry: Entry, family_size: Int) -> Int {
  range_list(0, family_size).count(member => is_pleased(entry, member))
}

// Once every player has compared a loaf, the diary never shows it to be better than the best.
pub proof fn no_loaf_is_shown_to_beat_the_best(played: Game, at: Size) {
  require at < played.diary.size, have_compared(played.diary[at], played.player_count)

  spec named = best(so_far(played.diary, played.player_count, played.family_size()))
  claim pleased_count(played.diary[at], played.family_size()) <= (named?.score.count else 0)

  spec shown = so_far(played.diary, played.player_count, played.family_size())[at]
  spec verdicts = verdicts_on(played.diary[at], played.family_size())
  prove (shown?.count else 0) == verdicts.count(said => said == true)
  prove every member, said in verdicts { (said == true) == is_pleased(played.diary[at], member) }
  prove verdicts.count(said => said == true)
    == pleased_count(played.diary[at], played.family_size())
}

// True verdicts count no more memories than a loaf satisfies, and count them all if none is
// missing.
proof fn counting(verdicts: [Bool?], memories: [Memory], loaf: Loaf) {
  require verdicts.size == memories.size
  require every member, said in verdicts {
    said is none or said == memories[member].is_satisfied_by(loaf)
  }

  spec pleased = verdicts.count(said => said == true)
  spec satisfied = memories.count(memory => memory.is_satisfied_by(loaf))
  claim pleased <= satisfied <= memories.size
  claim verdicts.has(none) or pleased == satisfied
  claim if satisfied == memories.size {
    every memory in memories { memory.is_satisfied_by(loaf) }
  }

  if verdicts.size > 0 {
    counting(verdicts[..verdicts.size - 1], memories[..memories.size - 1], loaf)
  }
}
