// The rules of one game. The family is numbered from 0, with the players first and then the
// relatives who write by post. Loaves are numbered from 1.
part proofs/winnable

import ./card { Card }
import ./memory { Comparison, Memory, Taste }
import ./oven { Loaf, Quality }
import ./puzzle { Puzzle }
import ./recipe { Item, Notch, Recipe }

pub const sundays = 4
pub const loaves_per_sunday = 3

// The first loaf is the widower's best guess at the card, from before the first Sunday.
pub const max_loaves = 1 + sundays * loaves_per_sunday

pub data Turn { baker: Size, item: Item }

// What someone said of a loaf: how it compares with an earlier one, and a few words of their own. A
// relative's remark is a letter, which answers an `ask`.
pub data Remark { speaker: Size, earlier: Int, comparison: Comparison, words: Text }

// What a relative made of the first loaf.
pub data FirstLetter { relative: Size, quality: Quality, taste: Taste }

// One loaf's page in the diary. The first loaf took nobody's turn.
pub data Entry {
  recipe: Recipe,
  turn: Turn? = none,
  first_letters: List<FirstLetter> = [],
  remarks: List<Remark> = [],
}

pub type Game {
  puzzle: Puzzle,
  pub readonly player_count: Size,
  pub readonly diary: List<Entry>,
  pub readonly baker: Size,  // whose turn it is to change the recipe
  is_called_off: Bool = false,
}
  claim 1 <= @diary.size <= max_loaves
  claim @baker < @player_count <= @puzzle.memories.size

  // Each loaf differs from the one before in just the item that the diary names.
  claim every at in 1..@diary.size { follows(@diary[at], @diary[at - 1].recipe) }

  // Play never goes on past a winning loaf.
  claim every at in 0..@diary.size - 1 { not @puzzle.is_solved_by(@diary[at].recipe) }

  // Every comparison in the diary is true, whether it's a player's or a relative's.
  claim every at, entry in @diary {
    every remark in entry.remarks {
      remark.speaker < @puzzle.memories.size
        and 1 <= remark.earlier <= at
        and memory.is_truthful(
          remark.comparison,
          @puzzle.memories[remark.speaker],
          oven.bake(entry.recipe),
          oven.bake(@diary[remark.earlier - 1].recipe),
        )
    }
  }

  // Each relative's first letter is their own taste of the first loaf, and no other loaf gets one.
  claim @diary[0].first_letters.size == @puzzle.memories.size - @player_count
  claim every at, letter in @diary[0].first_letters {
    remembered = @puzzle.memories[@player_count + at]
    letter.relative == @player_count + at
      and letter.quality == remembered.quality
      and letter.taste == remembered.taste(oven.bake(@diary[0].recipe))
  }

  claim every at in 1..@diary.size { @diary[at].first_letters.is_empty() }

  // No relative answers twice for one Sunday.
  claim has_one_answer_a_sunday(@diary, @player_count)

  // Her recipe, the card and the memories stay as they were dealt, and so does who is playing.
  claim every method {
    @puzzle == old @puzzle and @player_count == old @player_count
  }

spec fn follows(entry: Entry, before: Recipe) -> Bool {
  entry.turn is some(turn) and every item: Item {
    (entry.recipe.notch(item) != before.notch(item)) == (item == turn.item)
  }
}

// Whether two positions in the diary are of one Sunday's loaves. It doesn't use the code's helpers.
spec fn share_a_sunday(at: Int, other_at: Int) -> Bool { (at + 2) / 3 == (other_at + 2) / 3 }

spec fn has_one_answer_a_sunday(loaves: [Entry], player_count: Int) -> Bool {
  every at, entry in loaves {
    every place, answer in entry.remarks {
      if answer.speaker >= player_count {
        not entry.remarks[..place].any(remark => remark.speaker == answer.speaker)
          and every before in 0..at {
            if share_a_sunday(before, at) { not loaves[before].has_remark_by(answer.speaker) }
          }
      }
    }
  }
}

spec fn Entry.has_remark_by(self, speaker: Int) -> Bool {
  any remark in @remarks { remark.speaker == speaker }
}

pub type Outcome = won | out_of_sundays | called_off

pub type Refusal =
  | over
  | not_your_turn
  | no_change
  | still_tasting
  | no_comparison_due
  | not_earlier
  | no_such_earlier_loaf
  | already_answered(until_loaf: Int?)

pub Refusal is Shown {
  fn text(self) -> Text {
    match self {
      :over => "the game is over."
      :not_your_turn => "it isn't your turn to bake."
      :no_change => "the last loaf already had that amount."
      :still_tasting => "everyone has to compare this loaf before the next is baked."
      :no_comparison_due => "you can compare once, after each new loaf."
      :not_earlier => "you have to compare this loaf with an earlier one."
      :no_such_earlier_loaf => "a relative can only compare the latest loaf with an earlier one."
      :already_answered(some(loaf)) =>
        "they've answered for this Sunday. You can ask again from loaf {loaf}."
      :already_answered(none) =>
        "they've answered for this Sunday, and can't be asked again this game."
    }
  }
}

// The relatives get the last of the puzzle's memories.
pub fn Game.new(take dealt: Puzzle, relative_count: Size = 0) -> Game {
  require relative_count < dealt.memories.size

  // The first loaf, which everyone sees, comes from the card alone.
  claim result.diary == [
    Entry { recipe: (old dealt).card.best_guess(), first_letters: result.diary[0].first_letters },
  ]

  guess = dealt.card.best_guess()
  player_count = dealt.memories.size - relative_count
  first_letters = List.filled_by(relative_count, at => {
    remembered = dealt.memories[player_count + at]
    FirstLetter {
      relative: player_count + at,
      quality: remembered.quality,
      taste: remembered.taste(oven.bake(guess)),
    }
  })

  Game { puzzle: dealt, player_count, diary: [Entry { recipe: guess, first_letters }], baker: 0 }
}

pub spec fn Game.dealt(self) -> Puzzle { @puzzle }

// Whether this game is the earlier one, except for whose turn it is and for remarks that have been
// added to its latest loaf.
pub spec fn Game.extends(self, earlier: Game) -> Bool {
  last = earlier.diary.size - 1
  @puzzle == earlier.puzzle
    and @player_count == earlier.player_count
    and @is_called_off == earlier.is_called_off
    and @diary.size == earlier.diary.size
    and @diary[..last] == earlier.diary[..last]
    and @diary[last].recipe == earlier.diary[last].recipe
    and @diary[last].turn == earlier.diary[last].turn
    and @diary[last].first_letters == earlier.diary[last].first_letters
    and earlier.diary[last].remarks.is_prefix_of(@diary[last].remarks)
}

pub fn Game.family_size(self) -> Size { @puzzle.memories.size }

pub fn Game.card(self) -> Card { @puzzle.card }

pub fn Game.memory_of(self, member: Size) -> Memory { @puzzle.memories[member] }

pub fn Game.latest(self) -> read Entry { @diary[@diary.size - 1] }

pub fn Game.loaf(self, number: Int) -> Loaf { oven.bake(@diary[number - 1].recipe) }

// Returns none while the game goes on.
pub fn Game.outcome(self) -> Outcome? {
  // Only the memories decide a win, and her own recipe doesn't come into it.
  claim (result == :won)
    == every memory in @puzzle.memories { memory.is_satisfied_by(oven.bake(@latest().recipe)) }
  claim (result == :out_of_sundays) == (result != :won and @diary.size == max_loaves)

  if @puzzle.is_solved_by(@latest().recipe) { return :won }
  if @diary.size == max_loaves { return :out_of_sundays }
  if @is_called_off { :called_off } else { none }
}

// Ends the game where it stands, neither won nor lost.
pub fn Game.call_off(edit self) {
  spec was = old self
  claim succeeds == (was.outcome() is none)
  claim if succeeds { @outcome() == :called_off } else { self == was }
  claim @diary == was.diary

  if @outcome() is not none { fail Refusal.over }
  @is_called_off = true
}

// This is the only way to get her recipe from a game.
pub fn Game.original(self) -> Recipe? {
  claim result == if @outcome() is none { none } else { some(@puzzle.original) }

  if @outcome() is none { none } else { @puzzle.original }
}

// Each player compares each loaf but the first, unless it ends the game.
pub fn Game.owes_comparison(self, player: Size) -> Bool {
  player < @player_count
    and @diary.size > 1
    and @outcome() is none
    and not @latest().remarks.any(remark => remark.speaker == player)
}

// Returns the players who have yet to compare the latest loaf.
pub fn Game.tasters(self) -> List<Size> {
  claim every player: Size { result.has(player) == @owes_comparison(player) }

  if @diary.size == 1 or @outcome() is not none { return [] }
  @latest().silent_players(@player_count)
}

fn Entry.silent_players(self, player_count: Size) -> List<Size> {
  claim every player: Size {
    result.has(player)
      == (player < player_count and not @remarks.any(remark => remark.speaker == player))
  }

  var waiting = List<Size>()
  for player in 0..player_count {
    if not @remarks.any(remark => remark.speaker == player) { waiting.push(player) }
  }

  waiting
}

// Records how the latest loaf compares with an earlier one, for the quality that the player
// remembers.
pub fn Game.compare(edit self, player: Size, earlier: Int, words: Str) -> Remark {
  spec was = old self
  claim succeeds == (was.owes_comparison(player) and 1 <= earlier < was.diary.size)
  claim if fails { self == was }
  claim if succeeds {
    result.speaker == player
      and result.earlier == earlier
      and result.words == words
      and @latest().remarks == was.latest().remarks + [result]
  }

  if not @owes_comparison(player) { fail Refusal.no_comparison_due }
  if not (1 <= earlier < @diary.size) { fail Refusal.not_earlier }

  remark = @remark_by(player, earlier, words)
  @diary[@diary.size - 1].remarks.push(remark)
  remark
}

// Has a relative compare the latest loaf with an earlier one, which they do once for each Sunday.
pub fn Game.ask(edit self, relative: Size, earlier: Int) -> Remark {
  require @player_count <= relative < @family_size()

  spec was = old self
  claim succeeds == (was.correspondents().has(relative) and 1 <= earlier < was.diary.size)
  claim if fails { self == was }
  claim if succeeds {
    result.speaker == relative
      and result.earlier == earlier
      and result.words == ""
      and @latest().remarks == was.latest().remarks + [result]
  }

  // Asking costs no turn, and is nobody's own comparison.
  claim @extends(was) and @baker == was.baker
  claim every player: Size { @owes_comparison(player) == was.owes_comparison(player) }

  if @outcome() is not none { fail Refusal.over }
  if has_answered(@diary, relative) {
    fail Refusal.already_answered(next_sundays_loaf(@diary.size))
  }

  if not (1 <= earlier < @diary.size) { fail Refusal.no_such_earlier_loaf }

  answer = @remark_by(relative, earlier, "")
  @diary[@diary.size - 1].remarks.push(answer)
  answer
}

// Returns the relatives who can be asked about the latest loaf.
pub fn Game.correspondents(self) -> List<Size> {
  claim every member: Size {
    result.has(member)
      == (@player_count <= member < @family_size()
        and @diary.size > 1
        and @outcome() is none
        and not has_answered(@diary, member))
  }

  if @diary.size == 1 or @outcome() is not none { return [] }
  yet_to_answer(@diary, @player_count, @family_size())
}

fn yet_to_answer(loaves: [Entry], player_count: Size, family_size: Size) -> List<Size> {
  claim every member: Size {
    result.has(member)
      == (player_count <= member < family_size and not has_answered(loaves, member))
  }

  var relatives = List<Size>()
  for relative in player_count..family_size {
    if not has_answered(loaves, relative) { relatives.push(relative) }
  }

  relatives
}

// Whether the relative has answered for the Sunday on which the latest of these loaves was baked.
fn has_answered(loaves: [Entry], relative: Size) -> Bool {
  claim result == any at, entry in loaves {
    share_a_sunday(at, loaves.size - 1) and entry.has_remark_by(relative)
  }

  for at, entry in loaves {
    is_same_sunday = sunday_of(at + 1) == sunday_of(loaves.size)
    if is_same_sunday and entry.remarks.any(remark => remark.speaker == relative) { return true }
  }

  false
}

fn Game.remark_by(self, speaker: Size, earlier: Int, words: Str) -> Remark {
  comparison = @memory_of(speaker).compare(@loaf(@diary.size), @loaf(earlier))
  Remark { speaker, earlier, comparison, words }
}

// Takes the player's turn, which bakes the latest recipe with one item changed.
pub fn Game.change(edit self, player: Size, item: Item, notch: Notch) {
  spec was = old self
  claim succeeds
    == (was.outcome() is none
      and was.tasters().is_empty()
      and player == was.baker
      and notch != was.latest().recipe.notch(item))
  claim if fails { self == was }
  claim if succeeds {
    @diary.size == was.diary.size + 1
      and @diary[..was.diary.size] == was.diary
      and @latest().recipe == was.latest().recipe.changed(item, notch)
      and @latest().turn == Turn { baker: player, item }
      and @baker == (player + 1) % @player_count
  }

  if @outcome() is not none { fail Refusal.over }
  if player != @baker { fail Refusal.not_your_turn }
  if not @tasters().is_empty() { fail Refusal.still_tasting }
  before = @latest().recipe
  if before.notch(item) == notch { fail Refusal.no_change }

  @diary.push(Entry { recipe: before.changed(item, notch), turn: Turn { baker: player, item } })
  @pass_turn()
}

// Gives the turn to the next player. It doesn't use up a loaf.
pub fn Game.pass_turn(edit self) {
  claim @diary == old @diary and @baker == (old @baker + 1) % @player_count

  @baker = (@baker + 1) % @player_count
}

// Returns the Sunday on which a loaf is baked, or 0 for the first loaf.
pub fn sunday_of(loaf_number: Int) -> Int { (loaf_number - 1).ceil_div(loaves_per_sunday) }

// Returns the first loaf of the Sunday after this loaf's, if there is one.
fn next_sundays_loaf(loaf_number: Int) -> Int? {
  sunday = sunday_of(loaf_number)
  if sunday < sundays { 2 + sunday * loaves_per_sunday } else { none }
}
