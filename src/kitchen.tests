import ./puzzle { Puzzle }
import ./recipe { Recipe }
import ./testing/family { Family }

const seed = 1
const players: List<Text> = ["Ann", "Ben", "Cy", "Di", "Ed", "Flo"]
const relatives: List<Text> = ["Vera", "Otto", "Ida", "Max", "Una"]

type PlayerCount = Int where 1 <= it <= 6

// Returns a family whose game has just started. With the usual seed, a family of three remembers
// the moisture, the color and the crust.
fn started(player_count: PlayerCount, deal_seed: Int = seed, relative_count: Size = 0) -> Family {
  var family = Family(deal_seed)
  for name in players[..player_count] { family.join(name) }
  for name in relatives[..relative_count] { family.invite(name) }
  family.act(0, :start)
  family
}

// Takes a turn, and has everyone compare the loaf with the first.
fn Family.bake(edit self, item: Item, notch: Notch) {
  @act(@kitchen.playing().baker, :change(item, notch))
  for player in @kitchen.game?.tasters() else [] { @act(player, :compare(1, "")) }
}

fn Family.bake_toward(edit self, goal: Recipe) {
  for item in Item.all {
    if @kitchen.game is some(played) and played.latest().recipe.notch(item) != goal.notch(item) {
      @bake(item, goal.notch(item))
    }
  }
}

test "everyone sees a change, and tastes the loaf in private" {
  var family = started(3)
  expect family.heard(0)
    .ends_with("Sunday 1 of 4, loaf 2 of 13. Your turn. Type: change ITEM AMOUNT")
  expect family.heard(1).ends_with("Sunday 1 of 4, loaf 2 of 13. It's Ann's turn.")
  expect family.act(1, :change(:baking, -1)) fails game.Refusal.not_your_turn

  family.act(0, :change(:baking, -1))
  expect family.heard(1) == """

    Ann changes the baking from 40 min to 35 min, and bakes loaf 2.
    (only you) Loaf 2 is far too dark.
    Compare it with the first loaf. Type: compare 1
    """
}

test "everyone hears each comparison, and the last one calls the next baker" {
  var family = started(3)
  family.act(0, :change(:baking, -1))
  family.act(1, :compare(1, "Getting there"))
  expect family.heard(2) == `Ben: It's paler than loaf 1, and closer to hers. "Getting there"`

  family.act(0, :compare(1, ""))
  family.act(2, :compare(1, ""))
  expect family.heard(1) == """
    Cy: It's softer than loaf 1, and further from hers.

    Sunday 1 of 4, loaf 3 of 13. Your turn. Type: change ITEM AMOUNT
    """
}

test "a family that wins can play again" {
  var family = started(3)
  family.bake_toward(puzzle.deal(seed, 3).original)
  expect [0, 1, 2].all(player => family.heard(player).contains("You have won."))
  expect family.act(0, :change(:water, 0)) fails Refusal.not_started

  family.act(1, :show_diary)
  expect family.heard(1).contains("MARTA'S SUNDAY BREAD")

  family.act(2, :start)
  expect family.heard(0).contains("Your turn.")
  family.act(1, :show_diary)
  expect family.heard(1).starts_with("OUR BAKING DIARY\n") and not family.heard(1).contains("MARTA")
}

test "a win leaves its last page for the player who was away, and for nobody else" {
  var family = started(3)
  family.leave(2)
  family.bake_toward(puzzle.deal(seed, 3).original)
  expect family.heard(0).contains("You have won.")

  missed = family.mail.held else panic("no page was left")
  family.act(0, :show_diary)
  expect family.players.map(member => missed.page_for(member.key)) == [none, none, family.heard(0)]
}

test "the twelfth change is the last" {
  var family = started(3)
  for turn in 0..12 {
    family.bake(:honey, if turn % 2 == 0 { 2 } else { -2 })
  }

  expect family.heard(0).contains("The Sundays have run out")
}

test "a player who leaves loses their turns, but still sends comparisons" {
  var family = started(3)
  family.leave(0)
  expect family.heard(2) == "Ann goes home.\n\nSunday 1 of 4, loaf 2 of 13. It's Ben's turn."

  family.act(1, :change(:baking, -1))
  expect family.heard(2).ends_with("Ann sends word: It's moister than loaf 1, and just like hers.")
  family.act(1, :compare(1, ""))
  family.leave(2)
  expect family.heard(1) == """
    Cy goes home.
    Cy sends word: It's softer than loaf 1, and further from hers.

    Sunday 1 of 4, loaf 3 of 13. Your turn. Type: change ITEM AMOUNT
    """
}

test "after two minutes, anyone may skip a silent baker or taster" {
  var family = started(3)
  family.now += 119s
  family.act(0, :say("thinking"))
  expect family.act(1, :skip) fails Refusal.too_soon(1s)
  family.now += 1s
  family.act(2, :skip)
  expect family.heard(0)
    == "Cy won't wait any longer for Ann.\n\nSunday 1 of 4, loaf 2 of 13. It's Ben's turn."
  expect family.act(2, :skip) fails Refusal.too_soon(2m)

  family.act(1, :change(:baking, -1))
  family.act(1, :compare(1, ""))
  family.act(1, :show_card)
  expect family.heard(1).ends_with("Waiting for a comparison from Ann, Cy.")
  family.now += 2m
  family.act(1, :skip)
  expect family.heard(1).count("sends word") == 2
  expect family.heard(1).ends_with("It's Cy's turn.")
}

test "a game stands still while everyone is away, and goes on for the first one back" {
  var family = started(2)
  family.act(0, :change(:baking, -1))
  for player in [0, 1] { family.leave(player) }

  family.rejoin(1)
  expect family.heard(1).contains("Loaf 2. Ann changed the baking from 40 min to 35 min.")
  expect family.heard(1).ends_with("Type: compare 1")
  family.leave(1)

  family.rejoin(0)
  expect family.heard(0).contains("Ben sends word: It's moister than loaf 1")
  expect family.heard(0).count("Your turn.") == 1
}

test "a game goes on, with its smudges, until the last player agrees to stop" {
  var family = started(3)
  for _ in 0..2 {
    family.act(0, :stop)
    expect family.heard(2)
      == "Ann asks to call off the game.\nYet to agree: Ben, Cy. To agree, type: stop"
  }

  family.act(1, :stop)
  expect [0, 1, 2].all(player => family.heard(player).contains("Yet to agree: Cy."))
  family.act(0, :show_card)
  expect family.heard(0).count("~~~") == 5 and family.heard(0).contains("Your turn.")

  family.act(2, :stop)
  expect family.heard(0).starts_with("""
    Cy asks to call off the game.

    You have called off the game. Ann hangs her apron back on its hook.
    "Another time, then."

    OUR BAKING DIARY
    """)
}

test "requests to stop lapse when a loaf is baked" {
  var family = started(2)
  family.act(1, :stop)
  family.act(0, :change(:honey, 2))
  family.act(0, :stop)
  expect family.kitchen.has_game() and family.heard(0).contains("Yet to agree: Ben.")

  family.act(1, :stop)
  expect not family.kitchen.has_game()
  expect ["Loaf 1.", "Loaf 2.", "Loaf 3."].map(loaf => family.heard(0).count(loaf)) == [1, 1, 0]
}

test "no request to stop carries into another game" {
  var family = started(2)
  for player in [0, 1] { family.act(player, :stop) }
  family.act(0, :start)
  family.act(0, :stop)
  expect family.kitchen.has_game() and family.heard(0).contains("Yet to agree: Ben.")
}

test "being skipped isn't agreeing to stop, and asking doesn't put off a skip" {
  var family = started(2)
  family.now += 110s
  family.act(1, :stop)
  family.now += 10s
  family.act(1, :skip)
  expect family.heard(0).ends_with("It's Ben's turn.")
  family.act(1, :stop)
  expect family.kitchen.has_game() and family.heard(0).contains("Yet to agree: Ann.")
}

test "everyone gets the relatives' first letters, and hears no more from them, even after a skip" {
  var family = started(1, relative_count: 2)
  expect family.heard(0).ends_with("""
    (only you) Loaf 1 is a little too dry.
    Vera writes: Loaf 1 is far too dark.
    Otto writes: Loaf 1 is just like hers.

    Sunday 1 of 4, loaf 2 of 13. Your turn. Type: change ITEM AMOUNT
    """)

  family.act(0, :change(:baking, -1))
  expect not family.heard(0).contains("writes")
  family.now += 2m
  family.act(0, :skip)
  expect family.heard(0).starts_with("""
    Ann won't wait any longer for Ann.
    Ann sends word: It's moister than loaf 1, and just like hers.

    Sunday 1 of 4, loaf 3 of 13. Your turn. Type: change ITEM AMOUNT
    """)
  expect not family.heard(0).contains("writes")
}

test "a relative answers at once, and the asker still has to compare" {
  var family = started(1, deal_seed: 10, relative_count: 1)
  expect family.heard(0).contains("\nVera writes: Loaf 1 is far too crusty.\n")
  expect family.heard(0).count("You remember") == 1 and not family.heard(0).contains("the crust:")
  expect family.act(0, :ask("Vera", 1)) fails game.Refusal.no_such_earlier_loaf

  family.act(0, :change(:baking, -1))
  expect family.heard(0).contains("the baking from 40 min to 35 min")
  family.act(0, :ask("vera", 1))
  expect family.heard(0) == """
    Ann asks Vera about this loaf.
    Vera writes: Loaf 2 is softer than loaf 1, and closer to hers.
    """
  expect family.act(0, :change(:baking, -2)) fails game.Refusal.still_tasting

  family.act(0, :compare(1, ""))
  expect family.heard(0).contains("Your turn.") and not family.heard(0).contains("Vera")
  family.act(0, :show_diary)
  expect family.heard(0).contains("""
      Vera writes: Loaf 1 is far too crusty.

    Sunday 1
    Loaf 2. Ann changed the baking from 40 min to 35 min.
      Vera writes: Loaf 2 is softer than loaf 1, and closer to hers.
      Ann:
    """)
}

// Bakes up to this loaf, changing only the honey, which never wins.
fn Family.bake_until(edit self, loaf: Int) {
  for number in @kitchen.playing().diary.size + 1..=loaf {
    @bake(:honey, if number % 2 == 0 { 2 } else { -2 })
  }
}

fn Family.refusal_to_ask(edit self, player: Int, name: Str) -> Text {
  @act(player, :ask(name, 1)) catch refusal { return "{refusal}" }
  ""
}

test "each relative answers once for each Sunday, whoever asks" {
  var family = started(2, relative_count: 2)
  answered = "they've answered for this Sunday"
  family.bake_until(2)
  family.act(1, :ask("Vera", 1))
  expect family.heard(0).starts_with("Ben asks Vera about this loaf.\nVera writes: Loaf 2 is ")
  for loaf in 2..=4 {
    family.bake_until(loaf)
    expect family.refusal_to_ask(0, "Vera") == "{answered}. You can ask again from loaf 5."
  }

  family.bake_until(5)
  for name in ["Vera", "Otto"] {
    expect family.refusal_to_ask(0, name) == ""
    expect family.refusal_to_ask(1, name) == "{answered}. You can ask again from loaf 8."
  }

  family.bake_until(11)
  family.act(0, :ask("Vera", 10))
  for loaf in 11..=12 {
    family.bake_until(loaf)
    expect family.refusal_to_ask(0, "Vera") == "{answered}, and can't be asked again this game."
  }
}

test "the calls to compare and to bake, and the card, name just the relatives who can be asked" {
  var family = started(2, relative_count: 2)
  expect not family.heard(0).contains("You can ask")

  both = "\nYou can ask Vera, Otto about loaf 2. Type: ask NAME 1"
  family.act(0, :change(:honey, 2))
  expect family.heard(1).ends_with("Type: compare 1{both}")
  family.act(0, :compare(1, ""))
  family.act(0, :show_card)
  expect family.heard(0).ends_with("Waiting for a comparison from Ben.{both}")
  family.act(1, :compare(1, ""))
  expect family.heard(0).ends_with("It's Ben's turn.{both}")
  expect family.heard(1).ends_with("Type: change ITEM AMOUNT{both}")

  family.act(1, :ask("Vera", 1))
  for (loaf, whom) in [(3, "Otto"), (4, "Otto"), (5, "Vera, Otto")] {
    family.bake_until(loaf)
    family.act(0, :show_card)
    expect family.heard(0)
      .ends_with("\nYou can ask {whom} about loaf {loaf}. Type: ask NAME N (from 1 to {loaf - 1})")
  }

  for name in ["Vera", "Otto"] { family.act(0, :ask(name, 1)) }
  family.act(0, :show_card)
  expect family.heard(0).ends_with("Your turn. Type: change ITEM AMOUNT")
}

test "a family only wins with a loaf that satisfies its relative too, who stays for the next game" {
  var family = started(2, relative_count: 1)
  dealt = puzzle.deal(seed, 3)  // Of these qualities, kneading only affects Vera's.
  family.bake_toward(dealt.original.changed(:kneading, -1))
  expect family.heard(0).contains("loaf 5 of 13.")
  for player in [0, 1] {
    family.act(player, :show_memory)
    expect family.heard(player).ends_with("Loaf 4 is just like hers.")
  }

  family.act(0, :ask("Vera", 1))
  family.bake_toward(dealt.original)
  ending = family.heard(0)
  expect ending.contains("You have won.") and ending.count("Vera writes: ") == 2
  expect ["Ann, the moisture", "Ben, the color", "Vera, the crust"].all(own => ending.contains(own))
  expect family.act(0, :ask("Vera", 1)) fails Refusal.not_started

  family.act(1, :start)
  expect family.heard(0).contains("Vera writes: Loaf 1 is ")
  family.bake_until(2)
  expect family.act(1, :ask("Vera", 1)) succeeds
}

test "asking a relative doesn't put off a skip or touch a request to stop" {
  var family = started(2, relative_count: 1)
  family.bake_until(2)
  family.act(0, :stop)
  expect family.heard(0).contains("Yet to agree: Ben. ")
  family.now += 110s
  family.act(0, :ask("Vera", 1))
  family.now += 10s
  family.act(0, :skip)
  expect family.heard(0).starts_with("Ann won't wait any longer for Ben.")
  family.act(1, :stop)
  expect family.heard(0).contains("You have called off the game.")
}

// Returns the rows of the diary that the player is shown, without the last page's other column.
fn Family.diary_rows(edit self, player: Int = 0) -> List<Text> {
  @act(player, :show_diary)
  width = if @kitchen.has_game() { 200 } else { 50 }
  rows = @heard(player).lines().map(row => copy row.first_bytes(width).trim_end())
  rows.join("\n").trim_end().lines().map(row => copy row)
}

// Returns each score in the diary, after the loaf that it's under, and then any closing row.
fn Family.scores(edit self) -> List<Text> {
  var found = List<Text>(), loaf = ""
  for row in @diary_rows() {
    if row.starts_with("Loaf ") { loaf = copy row.cut('.').0 }
    if row.strip_prefix("  Just like hers for ") is some(score) { found.push("{loaf}: {score}") }
    if row.starts_with("Best") or row.starts_with("Our best") { found.push(row) }
  }

  found
}

fn Family.call_off(edit self) {
  for player in 0..@kitchen.seats.size { @act(player, :stop) }
}

test "a loaf gets its score when the last player compares it, and the table hears nothing new" {
  var family = started(3, deal_seed: 6)
  expect family.scores() == []
  family.act(0, :change(:baking, -2))
  for player in [0, 1] {
    family.act(player, :compare(1, ""))
    expect family.heard(2).ends_with("and just like hers.")
    expect family.scores() == []
  }

  family.act(2, :compare(1, ""))
  expect family.heard(0) == """
    Cy: It's moister than loaf 1, and closer to hers.

    Sunday 1 of 4, loaf 3 of 13. It's Ben's turn.
    """
  expect family.diary_rows().last_items(4) == [
    "  Cy: moister than loaf 1, and closer to hers.",
    "  Just like hers for 2 of 3.",
    "",
    "Best so far: loaf 2, just like hers for 2 of 3.",
  ]
}

test "the best so far is the latest of equals, and a new loaf has no score" {
  var family = started(3)
  for notch in [-2, 1, 2] { family.bake(:rye, notch) }
  family.bake(:water, -2)
  scores: List<Text> = [
    "Loaf 2: 1 of 3.",
    "Loaf 3: 2 of 3.",
    "Loaf 4: 2 of 3.",
    "Loaf 5: 0 of 3.",
    "Best so far: loaf 4, just like hers for 2 of 3.",
  ]
  expect family.scores() == scores

  family.act(1, :change(:water, 0))
  expect family.scores() == scores
}

test "a player's own words don't score, and a diary with no score above 0 names no best loaf" {
  var family = started(2)
  family.act(0, :change(:honey, 2))
  family.act(0, :compare(1, "just like hers"))
  family.act(1, :compare(1, ""))
  expect family.diary_rows().last() == "  Just like hers for 0 of 2."
}

test "a comparison that the server sends counts, and whoever rejoins sees the scores" {
  var family = started(2)
  family.act(0, :change(:rye, 2))  // This satisfies only Ben.
  family.act(0, :compare(1, ""))
  family.now += 2m
  if each(true, false) { family.act(0, :skip) }
  family.leave(1)
  family.rejoin(1)
  recap = family.heard(1)

  expect family.scores() == ["Loaf 2: 1 of 2.", "Best so far: loaf 2, just like hers for 1 of 2."]
  expect recap.contains("\n{family.diary_rows(0).join("\n")}\n\n")
}

test "no score tells of a relative who hasn't written about that loaf" {
  var family = started(2, relative_count: 1)
  family.bake(:rye, -2)  // This satisfies only Vera.
  expect family.scores() == []
  family.bake(:water, 2)  // This satisfies one of the players.
  third = "Loaf 3: at least 1 of 3."
  expect family.scores() == [third, "Best so far: loaf 3, just like hers for at least 1 of 3."]

  family.bake(:water, 0)  // This is loaf 2's recipe again.
  expect family.scores() == [third, "Best so far: loaf 3, just like hers for at least 1 of 3."]
  family.act(0, :ask("Vera", 1))
  expect family.scores()
    == [third, "Loaf 4: 1 of 3.", "Best so far: loaf 4, just like hers for 1 of 3."]
  expect family.diary_rows().last_items(4)[0].starts_with("  Vera writes: Loaf 4 is ")
}

test "a loaf that satisfies all but one silent relative is scored, since it hasn't won" {
  var family = started(1, deal_seed: 6, relative_count: 2)
  family.bake(:baking, -2)  // This satisfies Ann and Vera.
  expect family.scores()
    == ["Loaf 2: at least 1 of 3.", "Best so far: loaf 2, just like hers for at least 1 of 3."]
  family.act(0, :ask("Vera", 1))
  scores: List<Text> = ["Loaf 2: 2 of 3.", "Best so far: loaf 2, just like hers for 2 of 3."]
  expect family.scores() == scores
  family.act(0, :ask("Otto", 1))
  expect family.scores() == scores
}

test "a loaf whose score is held back shows how many have found it just like hers" {
  // Loaf 3 satisfies both players, and in the second game Vera too, who isn't asked about it.
  (third, fifth, final_scores) = each(
    ((Item.baking, -1), (Item.honey, 1), [0, 1, 2, 0, 2]),
    ((Item.honey, 0), (Item.water, 0), [0, 1, 3, 1, 2]),
  )

  var family = started(2, deal_seed: 49, relative_count: 2)
  family.bake(:water, 1)  // This satisfies only Ben.
  for name in ["Vera", "Otto"] { family.act(0, :ask(name, 1)) }
  family.act(1, :change(third.0, third.1))
  family.act(0, :compare(1, ""))
  expect family.scores() == ["Loaf 2: 1 of 4.", "Best so far: loaf 2, just like hers for 1 of 4."]

  family.act(1, :compare(1, ""))
  rows: List<Text> = ["Loaf 2: 1 of 4.", "Loaf 3: at least 2 of 4."]
  best = "Best so far: loaf 3, just like hers for at least 2 of 4."
  expect family.scores() == rows + [best]

  family.bake(:water, -2)  // This satisfies neither player.
  expect family.scores() == rows + [best]

  family.bake(fifth.0, fifth.1)  // This satisfies Ann and Vera.
  expect family.scores() == rows + ["Loaf 5: at least 1 of 4.", best]
  family.act(0, :ask("Vera", 1))
  expect family.scores()
    == rows
      + ["Loaf 5: at least 2 of 4.", "Best so far: loaf 5, just like hers for at least 2 of 4."]
  family.act(0, :ask("Otto", 1))
  expect family.scores()
    == rows + ["Loaf 5: 2 of 4.", "Best so far: loaf 5, just like hers for 2 of 4."]

  family.call_off()
  expect family.scores()[..5] == List.filled_by(5, at => "Loaf {at + 1}: {final_scores[at]} of 4.")
  expect not family.heard(0).contains("at least")
}

test "the last page of a game that's called off scores even the loaves that nobody compared" {
  var family = started(2, deal_seed: 23)  // Loaf 1 satisfies only Ann.
  family.bake(:rye, -2)
  family.act(1, :change(:water, -1))  // This satisfies only Ben.
  family.call_off()
  closing = "Our best: loaf 3, just like hers for 1 of 2."
  expect family.scores() == ["Loaf 1: 1 of 2.", "Loaf 2: 0 of 2.", "Loaf 3: 1 of 2.", closing]
  expect family.diary_rows().last_items(2) == ["", closing]

  family.act(0, :start)
  family.call_off()
  expect family.scores() == ["Loaf 1: 1 of 2.", "Our best: loaf 1, just like hers for 1 of 2."]
}

test "a last page with no score above 0 names no best loaf" {
  var family = started(2)
  family.call_off()
  expect family.diary_rows().last() == "  Just like hers for 0 of 2."
}

test "the last page counts a relative who was never asked, and names the winning loaf" {
  var family = started(2, deal_seed: 3, relative_count: 1)
  for notch in [-1, -2] { family.bake(:water, notch) }
  family.bake(:rye, -2)
  family.bake(:starter, -2)
  family.bake(:kneading, 0)
  expect family.heard(0).contains("You have won.")
  expect family.scores() == [
    "Loaf 1: 0 of 3.",
    "Loaf 2: 1 of 3.",
    "Loaf 3: 0 of 3.",
    "Loaf 4: 1 of 3.",
    "Loaf 5: 2 of 3.",
    "Loaf 6: 3 of 3.",
    "Our best: loaf 6, just like hers for 3 of 3.",
  ]
}

type Player = Int where 0 <= it < 6

type Step =
  | bake(Item, Notch)
  | compare_all
  | act(Player, Action)
  | ask(Player, relative: Player)
  | come_or_go(Player)
  | wait

// Some steps will be refused, and a refusal is only shown to the player who asked.
fn Family.try_step(edit self, step: Step) {
  seat_count = @kitchen.seats.size
  match step {
    :bake(item, notch) => @try_action(@kitchen.playing().baker, :change(item, notch))
    :compare_all => for player in @kitchen.playing().tasters() {
      @try_action(player, :compare(1, ""))
    }
    :act(player, action) => @try_action(player % seat_count, discreet(action))
    :ask(player, relative) =>
      @try_action(player % seat_count, :ask(relatives[relative % relatives.size], 1))
    :come_or_go(player) if @kitchen.is_away(player % seat_count) => @rejoin(player % seat_count)
    :come_or_go(player) => @leave(player % seat_count)
    :wait => @now += patience
  }
}

// A player may give a secret away in their own words. That isn't the server's doing.
fn discreet(action: Action) -> Action {
  match action {
    :say(_) => :say("hello")
    :compare(earlier, _) => :compare(earlier, "hello")
    else => action
  }
}

fn Family.try_action(edit self, player: Size, action: Action) {
  if not @kitchen.is_away(player) {
    @act(player, action) catch refusal { @mail.send(@players[player].client, "Sorry, {refusal}") }
  }
}

test "whatever players do, secrets are kept and the game never waits for someone who is away" (
  family_size: FamilySize,
  steps: List<Step>,
) {
  relative_count = each(0..family_size)
  var family = started(family_size - relative_count, seed, relative_count)
  expect_secrets_kept(family)
  for step in steps {
    family.try_step(step)
    if not family.kitchen.has_game() { return }

    expect_secrets_kept(family)
    expect family.kitchen.is_empty()
      or family.kitchen.awaited().all(player => not family.kitchen.is_away(player))
  }
}

fn expect_secrets_kept(family: Family) {
  played = family.kitchen.playing()
  for player in 0..played.player_count {
    heard = family.heard(player)
    expect not heard.contains("MARTA'S SUNDAY BREAD")

    own_notes = pages.private_notes(played.memory_of(player), played.diary)
    for line in heard.lines() {
      if line.starts_with("(only you)") { expect own_notes.lines().has(line) }
    }

    for other in 0..played.family_size() {
      expect other == player or not heard.contains(wording.recollection(played.memory_of(other)))
    }

    expect not family.players.any(member => heard.contains(member.key))
  }
}

type StopStep = stop(Player) | other(Step)

// Who has asked is recorded here, by the rules in NOTES.md, apart from the kitchen's own record.
test "a game is called off exactly when a `stop` finds that everyone here has asked" (
  family_size: FamilySize,
  steps: List<StopStep>,
) {
  relative_count = each(0..family_size)
  player_count = family_size - relative_count
  var family = started(player_count, seed, relative_count), asked = Set<Int>()
  for step in steps {
    loaf_count = family.kitchen.playing().diary.size
    match step {
      :stop(drawn) | :other(:act(drawn, :stop)) => {
        player = drawn % player_count
        here = List.filled_by(player_count, at => at).filter(at => not family.kitchen.is_away(at))
        if not here.has(player) { continue }

        family.act(player, :stop)
        asked.add(player)
        missing = here.filter(at => not asked.has(at)).map(at => players[at]).join(", ")
        expect family.kitchen.has_game() == (missing != "")
        for listener in here {
          heard = family.heard(listener)
          expect heard.starts_with("{players[player]} asks to call off the game.\n")
          expect heard.contains(if missing == "" { "called off" } else { "agree: {missing}. " })
        }

        if missing == "" { return }
      }
      :other(other) => {
        family.try_step(other)
        expect not family.mail.messages.any(message => message.text.contains("called off"))
        if not family.kitchen.has_game() { return }
        if other is :come_or_go(drawn) { asked.swap_remove(drawn % player_count) }
        if family.kitchen.playing().diary.size > loaf_count { asked.clear() }
      }
    }

    expect_secrets_kept(family)
  }
}

// Returns all that a player has been told, with each comparison and letter blanked out.
fn Family.transcript(self, player: Int) -> Text {
  var text = @without_sums(@ever_heard(player))
  for entry in @kitchen.playing().diary {
    for letter in entry.first_letters {
      text = text.replace(wording.first_letter(@kitchen.names(), letter), "(a first letter)")
    }

    for remark in entry.remarks {
      text = text.replace(wording.remark(Remark { ..remark, words: "" }), "(a comparison)")
    }
  }

  text
}

// Leaves out each score that just adds up the loaf's comparisons. One that says more is left in.
fn Family.without_sums(self, take text: Text) -> Text {
  played = @kitchen.playing()
  for at, entry in played.diary {
    // An earlier diary may have shown the sum before a letter added to it.
    var pleased = 0
    for remark in entry.remarks {
      if remark.comparison.progress is :right { pleased += 1 }
      said = wording.remark(remark)
      for hedge in ["", "at least "] {
        sum = "like hers for {hedge}{pleased} of {played.family_size()}."
        text = text.replace("\n\nBest so far: loaf {at + 1}, just {sum}", "")
        text = text.replace("{said}\n  Just {sum}", said)
      }
    }
  }

  text
}

// Returns the transcript, after the player has also asked for every page and tried their luck.
fn Family.pried(self, player: Size) -> Text {
  var family = copy self
  for action in [Action.show_card, :show_diary, :show_memory, :start, :skip, :compare(0, "")] {
    family.try_action(player, action)
  }

  family.transcript(player)
}

// Whether two deals share their card and the viewer's memory, and differ in all that's hidden.
fn are_twins(first: Puzzle, second: Puzzle, viewer: Int) -> Bool {
  first.card == second.card
    and Item.all.count(item => first.original.notch(item) != second.original.notch(item)) == 5
    and every player in 0..3 {
      (first.memories[player] == second.memories[player]) == (player == viewer)
    }
}

// Returns the first two seeds that deal twins to a family of three.
fn find_twins(viewer: Int) -> (Int, Int) {
  var deals = List<Puzzle>()
  loop {
    dealt = puzzle.deal(deals.size, 3)
    if deals.find_where(other => are_twins(other, dealt, viewer)) is some(twin) {
      return (twin, deals.size)
    }

    deals.push(dealt)
  }
}

// A pair for each viewer. If dealing changes, get new ones with:
//   stet eval src/kitchen.tests 'find_twins(each(0..3))'
const twin_seeds: [(Int, Int); 3] = [(4336, 4986), (1657, 5609), (2807, 5817)]

// proofs/secrets.stet proves this of any two kitchens. If that proof fails, this may show the leak.
test "a player can't tell apart two games that differ only in what's hidden from them" (
  steps: List<Step>,
) {
  viewer = each(0..3)
  seeds = twin_seeds[viewer]
  expect are_twins(puzzle.deal(seeds.0, 3), puzzle.deal(seeds.1, 3), viewer)

  // Those who come after the viewer may be players or relatives.
  posted = each(0..3 - viewer)
  var one = started(3 - posted, seeds.0, posted), other = started(3 - posted, seeds.1, posted)
  expect one.pried(viewer) == other.pried(viewer)
  for step in steps {
    one.try_step(step)
    other.try_step(step)
    if not one.kitchen.has_game() or not other.kitchen.has_game() { return }
    expect one.pried(viewer) == other.pried(viewer)
  }
}

test "nor can they when a letter raises an `at least` that they've already seen" {
  seen = [twin_seeds[0].0, twin_seeds[0].1].map(deal_seed => {
    var family = started(2, deal_seed, relative_count: 1)
    family.bake(:rye, 1)
    family.bake(:honey, -2)
    family.act(0, :show_diary)
    family.act(0, :ask("Vera", 1))
    family.pried(0)
  })

  expect seen[0] == seen[1]
}
