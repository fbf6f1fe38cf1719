// Plays generated games in a kitchen, and checks what its players read against a record that's kept
// here. The record has its own amounts, words and judgments, and shares only the deal and the oven.
import ./command { Action }
import ./oven { Quality }
import ./puzzle { FamilySize, Puzzle }
import ./recipe { Item, Notch, Recipe }
import ./testing/family { Family }
import ./wording

table amounts(item: Item) -> ([Int; 5], Str) {
  :water    => ([300, 325, 350, 375, 400], "g")
  :rye      => ([0, 50, 100, 150, 200], "g")
  :starter  => ([50, 100, 150, 200, 250], "g")
  :honey    => ([0, 10, 20, 30, 40], "g")
  :kneading => ([0, 5, 10, 15, 20], "min")
  :rising   => ([4, 6, 8, 10, 12], "h")
  :baking   => ([30, 35, 40, 45, 50], "min")
}

fn amount(item: Item, notch: Notch) -> Text { "{amounts(item).0[notch + 2]} {amounts(item).1}" }

table adjectives(quality: Quality) -> (Str, Str, Str, Str) {
  :crust    => ("soft", "softer", "crusty", "crustier")
  :sourness => ("mild", "milder", "sour", "sourer")
  :height   => ("flat", "flatter", "tall", "taller")
  :crumb    => ("dense", "denser", "airy", "airier")
  :color    => ("pale", "paler", "dark", "darker")
  :moisture => ("dry", "drier", "moist", "moister")
}

// What has happened in one game. The names are the players', and then the relatives'.
type Record {
  dealt: Puzzle,
  names: List<Text>,
  player_count: Int,
  recipes: List<Recipe>,
  entries: List<Text>,                // all that the diary says of each loaf, apart from its score
  compared: Set<(Int, Int)> = Set(),  // each loaf, with each of the family who has compared it
  answered: Set<Int> = Set(),         // the relatives who have answered this Sunday
}

fn Record.new(dealt: Puzzle, players: [Text], relatives: [Text]) -> Record {
  names = players + relatives
  guess = dealt.card.best_guess()
  listed = Item.all.map(item => "{item.name} {amount(item, guess.notch(item))}").join(", ")
  entries: List<Text> = ["Before the first Sunday Loaf 1. {names[0]}'s guess: {listed}."]
  var record = Record { dealt, names, player_count: players.size, recipes: [guess], entries }
  if not relatives.is_empty() { record.write(record.first_letters()) }
  record
}

fn Record.write(edit self, text: Str) { @entries[@entries.size - 1].add(" {text}") }

fn Record.relatives(self) -> List<Int> {
  List.filled_by(@names.size - @player_count, at => @player_count + at)
}

fn Record.first_letters(self) -> Text {
  @relatives().map(at => "{@names[at]} writes: Loaf 1 is {@taste(at, 1)}.").join(" ")
}

fn Record.latest(self) -> Recipe { @recipes[@recipes.size - 1] }

// How much more of the player's quality a loaf has than hers had.
fn Record.excess(self, player: Int, loaf: Int) -> Int {
  quality = @dealt.memories[player].quality
  oven.bake(@recipes[loaf - 1]).strength(quality) - oven.bake(@dealt.original).strength(quality)
}

fn Record.taste(self, player: Int, loaf: Int) -> Text {
  (low, _, high, _) = adjectives(@dealt.memories[player].quality)
  excess = @excess(player, loaf)
  if excess.abs() <= 3 { return "just like hers" }
  "{if excess.abs() > 10 { "far" } else { "a little" }} too {if excess < 0 { low } else { high }}"
}

fn Record.is_won(self) -> Bool {
  every player in 0..@names.size { @excess(player, @recipes.size).abs() <= 3 }
}

// Returns what everyone should be told.
fn Record.change(edit self, baker: Int, item: Item, notch: Notch) -> Text {
  what = "the {item.name} from {amount(item, @latest().notch(item))} to {amount(item, notch)}"
  @entries.push("")
  if @recipes.size % 3 == 1 {
    @write("Sunday {@recipes.size / 3 + 1}")
    @answered.clear()
  }

  @recipes.push(@latest().changed(item, notch))
  @write("Loaf {@recipes.size}. {@names[baker]} changed {what}.")
  "{@names[baker]} changes {what}, and bakes loaf {@recipes.size}."
}

fn Record.comparison(self, player: Int, earlier: Int) -> Text {
  (_, less, high, more) = adjectives(@dealt.memories[player].quality)
  (now, before) = (@excess(player, @recipes.size), @excess(player, earlier))
  direction = if now == before {
    "as {high} as"
  } else {
    "{if now < before { less } else { more }} than"
  }

  progress = match (now.abs() - before.abs()).sign() {
    _ if now.abs() <= 3 => "just like"
    -1 => "closer to"
    0 => "no closer to"
    else => "further from"
  }

  "{direction} loaf {earlier}, and {progress} hers."
}

// Returns what everyone should be told, after the player's name.
fn Record.compare(edit self, player: Int, earlier: Int, own_words: Str) -> Text {
  var said = @comparison(player, earlier)
  if own_words != "" { said.add(" \"{own_words}\"") }
  @write("{@names[player]}: {said}")
  @compared.add((@recipes.size, player))
  "It's {said}"
}

// Returns the letter, or none if the relative shouldn't write one.
fn Record.ask(edit self, relative: Int, earlier: Int) -> Text? {
  if not (1 <= earlier < @recipes.size) or not @answered.add(relative) { return none }
  letter = "{@names[relative]} writes: Loaf {@recipes.size} is {@comparison(relative, earlier)}"
  @write(letter)
  @compared.add((@recipes.size, relative))
  letter
}

// Returns what should follow each call to compare or to bake.
fn Record.whom_to_ask(self) -> Text {
  names = @relatives().filter(at => not @answered.has(at)).map(at => @names[at]).join(", ")
  loaf = @recipes.size
  if names == "" or loaf == 1 { return "" }
  earlier: Text = if loaf == 2 { "1" } else { "N (from 1 to {loaf - 1})" }
  " You can ask {names} about loaf {loaf}. Type: ask NAME {earlier}"
}

fn Record.score(self, loaf: Int) -> Int {
  List.filled_by(@names.size, member => @excess(member, loaf)).count(excess => excess.abs() <= 3)
}

// Whether a loaf's exact score is due during the game, by the rules in README.md.
fn Record.is_scored(self, loaf: Int) -> Bool {
  family = List.filled_by(@names.size, member => member)
  match family.filter(member => not @compared.has((loaf, member)))[..] {
    [] => true
    [silent] => silent >= @player_count
      and family.all(member => member == silent or @taste(member, loaf) == "just like hers")
    else => false
  }
}

// Returns the number under a loaf and the words for it, if the diary should have one.
fn Record.shown_score(self, loaf: Int, is_over: Bool) -> (Int, Text)? {
  if is_over or @is_scored(loaf) { return (@score(loaf), "{@score(loaf)}") }

  speakers =
    List.filled_by(@names.size, member => member).filter(member => @compared.has((loaf, member)))
  pleased = speakers.count(member => @taste(member, loaf) == "just like hers")
  if speakers.count(member => member < @player_count) < @player_count or pleased == 0 {
    return none
  }

  (pleased, "at least {pleased}")
}

fn Record.diary(self, is_over: Bool = false) -> Text {
  var text = "OUR BAKING DIARY", scored = List<(Int, Int, Text)>()
  for at, entry in @entries {
    text.add(" {entry}")
    if @shown_score(at + 1, is_over) is some((score, words)) {
      text.add(" Just like hers for {words} of {@names.size}.")
      scored.push((score, at + 1, words))
    }
  }

  if scored.sorted().last() is some((score, loaf, words)) and score > 0 {
    label = if is_over { "Our best" } else { "Best so far" }
    text.add(" {label}: loaf {loaf}, just like hers for {words} of {@names.size}.")
  }

  squeezed(text)
}

fn Record.card(self) -> Text {
  rows = Item.all.map(item => {
    hers = @dealt.original.notch(item)
    written: Text = match @dealt.card.line(item) {
      :legible(_) => amount(item, hers)
      :smudged => "~~~"
      else => "~~~ \"{if hers > 0 { "more" } else { "less" }} than {amount(item, 0)}!\""
    }

    allowed = amounts(item).0.map(number => "{number}").join(" ")
    "{item.name} {written} {amount(item, @latest().notch(item))} {allowed} {amounts(item).1}"
  })

  "her card loaf {@recipes.size} allowed amounts {rows.join(" ")}"
}

fn Record.recollection(self, player: Int) -> Text {
  remembered = @dealt.memories[player]
  "the {remembered.quality.name}: {wording.recollection(remembered)}."
}

fn Record.notes(self, player: Int) -> Text {
  var notes = "(only you) You remember {@recollection(player)}"
  for loaf in 1..=@recipes.size {
    notes.add(" (only you) Loaf {loaf} is {@taste(player, loaf)}.")
  }

  notes
}

// The right half of the last page, without the card's border.
fn Record.revelation(self) -> Text {
  var text = "MARTA'S SUNDAY BREAD hers ours"
  for item in Item.all {
    text.add(" {item.name}{if @dealt.card.line(item) is :legible(_) { "" } else { "*" }}")
    text.add(" {amount(item, @dealt.original.notch(item))} {amount(item, @latest().notch(item))}")
  }

  text.add(" * was smudged WHAT WE REMEMBERED")
  for player, name in @names {
    text.add(" {name}, {@recollection(player)} Ours was {@taste(player, @recipes.size)}.")
  }

  text
}

// Returns what the player was last told, with one space between its words.
fn Family.words(self, player: Int) -> Text { squeezed(@heard(player)) }

fn squeezed(text: Str) -> Text { text.words().list().join(" ") }

type Player = Int where 0 <= it < 6

// Most rounds that `aim` set an item to her amount, so that some games are won.
data Round {
  item: Item,
  notch: Notch,
  aim: Bool,
  away: Player?,
  first: Player,
  earlier: [u8; 6],
  questions: [Question?; 3],  // for the relatives, at different points in the tasting
}

data Question { asker: Player, relative: u8, earlier: u8 }

// The family calls it off when it has baked `give_up_at` loaves, if the game gets that far.
data Play { seed: Int, rounds: [Round; 12], give_up_at: LoafCount? }
type LoafCount = Int where 1 <= it <= 12

fn Round.change(self, record: Record) -> (Item, Notch) {
  (hers, ours) = (record.dealt.original, record.latest())
  if @aim and Item.all.first_where(item => hers.notch(item) != ours.notch(item)) is some(item) {
    return (item, hers.notch(item))
  }

  (@item, if @notch != ours.notch(@item) { @notch } else if @notch == 2 { -2 } else { @notch + 1 })
}

fn Family.play(edit self, play: Play) {
  count = @players.size
  dealt = puzzle.deal(play.seed, count + @relatives.size)
  var record = Record(dealt, @players.map(member => member.name), @relatives), baker = 0
  @seed = play.seed
  @act(count - 1, :start)
  for player in 0..count {
    expect @words(player).contains("{@name(0)} baked loaf 1 alone")
    expect @words(player).contains(record.card()) and @words(player).contains(record.notes(player))
    expect @words(player).contains(record.first_letters())
    expect @words(player).count(" writes: ") == @relatives.size
  }

  for round in play.rounds {
    // The game stands still while a lone player is away.
    away = if count == 1 { none } else { round.away.map(player => player % count) }
    if away is some(player) { @leave(player) }
    if away == baker { baker = (baker + 1) % count }
    present =
      List.filled_by(count, at => (round.first + at) % count).filter(player => away != player)

    is_called_off = play.give_up_at == record.recipes.size
    if is_called_off {
      for player in present { @act(player, :stop) }
    } else {
      (item, notch) = round.change(record)
      @act(baker, :change(item, notch))
      news = record.change(baker, item, notch)
      baked = record.recipes.size
      for player in present {
        expect @words(player)
          .starts_with("{news} (only you) Loaf {baked} is {record.taste(player, baked)}.")
      }
    }

    loaf = record.recipes.size
    if is_called_off or record.is_won() or loaf == 13 {
      @expect_ending(record, present[0], is_called_off)
      if away is some(player) { _ = @players.remove(player) }
      return
    }

    call = "{wording.call_to_compare(loaf)}{record.whom_to_ask()}"
    expect present.all(player => @words(player).contains(call))
    if away is some(absent) {
      word = "{@name(absent)} sends word: {record.compare(absent, loaf - 1, "")}"
      expect present.all(player => @words(player).ends_with(word))
    }

    @try_asking(edit record, present, round.questions[0])
    for taster in present {
      earlier = 1 + round.earlier[taster] % (loaf - 1)
      own_words = if round.aim { "" } else { "says {taster}" }
      @act(taster, :compare(earlier, own_words))
      said = "{@name(taster)}: {record.compare(taster, earlier, own_words)}"
      expect present.all(player => @heard(player).lines()[0] == said)
      expect not @heard(taster).contains("writes")
      @act(taster, :show_diary)
      expect @words(taster) == record.diary()
      if taster == present[0] { @try_asking(edit record, present, round.questions[1]) }
    }

    @try_asking(edit record, present, round.questions[2])

    baker = (baker + if away == (baker + 1) % count { 2 } else { 1 }) % count
    if away is some(player) {
      @rejoin(player)
      pages = "{record.diary()} {record.card()} {record.notes(player)}"
      expect @words(player) == "{@name(player)} is back. {pages} {@prompt(record, baker, player)}"
    }

    @expect_pages(record, baker, present[0])
  }
}

// Some questions name no earlier loaf, and some are for a relative who has answered.
fn Family.try_asking(edit self, edit record: Record, present: [Int], drawn: Question?) {
  question = drawn else return
  if @relatives.is_empty() { return }

  (asker, at) = (present[question.asker % present.size], question.relative % @relatives.size)
  earlier = 1 + question.earlier % record.recipes.size
  action = Action.ask(@relatives[at].upper_ascii(), earlier)
  if record.ask(@players.size + at, earlier) is some(letter) {
    @act(asker, action)
    told = "{@name(asker)} asks {@relatives[at]} about this loaf.\n{letter}"
    expect present.all(player => @heard(player) == told)
  } else {
    expect @act(asker, action) fails _
    expect @mail.messages.is_empty()
  }
}

fn Family.prompt(self, record: Record, baker: Int, player: Int) -> Text {
  call: Text = if player == baker {
    "Your turn. Type: change ITEM AMOUNT"
  } else {
    "It's {@name(baker)}'s turn."
  }

  loaf = record.recipes.size + 1
  "Sunday {(loaf + 1) / 3} of 4, loaf {loaf} of 13. {call}{record.whom_to_ask()}"
}

fn Family.expect_pages(edit self, record: Record, baker: Int, reader: Int) {
  @act(reader, :show_card)
  expect @words(reader) == "{record.card()} {@prompt(record, baker, reader)}"
  @act(reader, :show_diary)
  expect @words(reader) == record.diary()
  @act(reader, :show_memory)
  expect @words(reader) == record.notes(reader)
}

fn Family.expect_ending(edit self, record: Record, reader: Int, is_called_off: Bool) {
  ending = @heard(reader)
  expect ending.contains("Nobody speaks. {@name(0)} cuts") == record.is_won()
  expect ending.contains("isn't quite hers. {@name(0)} wraps")
    == not (record.is_won() or is_called_off)
  expect ending.contains("called off the game. {@name(0)} hangs") == is_called_off

  @act(reader, :show_diary)
  page = @heard(reader)
  expect ending.ends_with("\n\n{page}\n\nTo play again, type: start")
  left = page.lines().map(line => line.first_bytes(50))
  right = page.lines().map(line => line[min(50, line.size)..].trim_chars(border))
  expect squeezed(left.join(" ")) == record.diary(is_over: true)
  expect squeezed(right.join(" ")) == record.revelation()
}

const border = ascii_set("+-|")

test "every page and every word that players read is true of their own game" (
  player_count: FamilySize,
  early_leaver: Player,
  plays: [Play; 2],
) {
  var family = Family()
  for name in ["Ann", "Ben", "Cy", "Di", "Ed", "Flo"][..player_count] { family.join(name) }

  // The seats move up when someone leaves between games, so nobody's number is to be relied on.
  family.leave(early_leaver % player_count)
  _ = family.players.remove(early_leaver % player_count)
  family.join("Gus")
  family.play(plays[0])
  if family.players.size < 6 { family.join("Maximiliane") }
  family.play(plays[1])
}

test "every letter and every page is true of a game with relatives" (
  family_size: FamilySize,
  drawn: Player,
  plays: [Play; 2],
) {
  relative_count = 1 + drawn % (family_size - 1)
  var family = Family()
  family.join("Ann")
  for name in ["Vera", "Otto", "Ida", "Max", "Una"][..relative_count] { family.invite(name) }
  for name in ["Ben", "Cy", "Di", "Ed"][..family_size - relative_count - 1] { family.join(name) }
  family.play(plays[0])

  // The relatives move up when one is uninvited.
  family.act(0, :uninvite(family.relatives.remove(0)))
  family.invite("Maximiliane")
  family.play(plays[1])
}
