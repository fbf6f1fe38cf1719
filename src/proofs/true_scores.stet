// Proves that a score that's worked out from what was said is true of its loaf. The server never
// runs this code.
part of scoring

pub proof fn scores_so_far_are_true(played: Game, at: Size) {
  require played.outcome() is none, at < played.diary.size

  claim if so_far(played.diary, played.player_count, played.family_size())[at] is some(score) {
    score == true_score(played, at)
  }

  spec entry = played.diary[at]
  spec loaf = oven.bake(entry.recipe)
  spec memories = played.dealt().memories
  prove not played.dealt().is_solved_by(entry.recipe)
  counting(verdicts_on(entry, played.family_size()), memories, loaf)
}

// True verdicts count no more memories than a loaf satisfies, and count them all if none is
// missing.
proof fn counting(verdicts: [Bool?], memories: [Memory], loaf: Loaf) {
  require verdicts.size == memories.size
  require every member, said in verdicts {
    said is none or said == memories[member].is_satisfied_by(loaf)
  }

  spec pleased = verdicts.count(said => said == true)
  spec satisfied = memories.count(memory => memory.is_satisfied_by(loaf))
  claim pleased <= satisfied <= memories.size
  claim verdicts.has(none) or pleased == satisfied
  claim if satisfied == memories.size {
    every memory in memories { memory.is_satisfied_by(loaf) }
  }

  if verdicts.size > 0 {
    counting(verdicts[..verdicts.size - 1], memories[..memories.size - 1], loaf)
  }
}
