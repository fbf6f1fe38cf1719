// The sentences that a kitchen tells its players, and the phrases that the pages are made from.
// Whole pages are in pages.stet and diary.stet, and the words of a refusal are beside its type.
//
// Wherever a function takes `names`, they're the whole family's, with the players' first.
import ./game { Entry, FirstLetter, Outcome, Remark }
import ./memory { Memory, Taste }
import ./oven { Quality }
import ./recipe { Item, Notch, Recipe }
import ./scoring { Score }

// Amounts, memories and tastes

pub fn amount(item: Item, notch: Notch) -> Text { "{item.amount(notch)} {item.unit}" }

pub fn allowed_amounts(item: Item) -> Text {
  numbers = recipe.notches.map(notch => "{item.amount(notch)}")
  "{numbers.join(" ")} {item.unit}"
}

pub fn change(item: Item, before: Recipe, after: Recipe) -> Text {
  "the {item.name} from {amount(item, before.notch(item))} to {amount(item, after.notch(item))}"
}

// From the least of a quality to the most.
table recollections(quality: Quality) -> [Str; 5] {
  :crust    => [
    "so soft that it tore without a sound",
    "thin and tender",
    "firm, with a little give",
    "it crackled as it cooled",
    "so thick that it took the big knife",
  ]
  :sourness => [
    "almost as sweet as cake",
    "mild enough for the children",
    "a quiet tang, once you'd swallowed",
    "sharp enough to stand up to cheese",
    "it made visitors blink",
  ]
  :height   => [
    "low and broad, like a doorstep",
    "it never quite reached the rim of the tin",
    "level with the rim of the tin",
    "a proud dome above the tin",
    "the slices stuck out of the toaster",
  ]
  :crumb    => [
    "so close that you could slice it like ham",
    "fine and even, made for sandwiches",
    "small holes, with a big one now and then",
    "open enough to hold pools of butter",
    "the jam fell straight through",
  ]
  :color    => [
    "as pale as the tablecloth",
    "the color of straw",
    "gold, like her wedding ring",
    "as brown as a chestnut",
    "so dark that guests thought she'd burned it",
  ]
  :moisture => [
    "dry, and meant for dipping in soup",
    "it left crumbs all over the table",
    "just right until Tuesday",
    "cool and moist to the touch",
    "it clung to the knife",
  ]
}

pub fn recollection(remembered: Memory) -> Str {
  band = match remembered.strength {
    -50..=-15 => 0
    -14..=-5 => 1
    -4..=4 => 2
    5..=14 => 3
    else => 4
  }

  recollections(remembered.quality)[band]
}

pub fn taste(quality: Quality, verdict: Taste) -> Text {
  match verdict {
    :far_under => "far too {quality.low}"
    :under => "a little too {quality.low}"
    :right => "just like hers"
    :over => "a little too {quality.high}"
    :far_over => "far too {quality.high}"
  }
}

// Coming and going

// The seats are given out in this order.
const roles: List<Text> = [
  "her husband", "her daughter", "her son", "her granddaughter", "her brother", "her sister",
]

pub fn family(names: [Text], player_count: Size) -> Text {
  members = List.filled_by(names.size, at => {
    if at < player_count { "{names[at]} ({roles[at]})" } else { "{names[at]} (by post)" }
  })

  members.join(", ")
}

fn listed(names: [Text], members: [Size]) -> Text {
  members.map(member => names[member]).join(", ")
}

pub fn comes_in(name: Str, everyone: Str) -> Text { "{name} comes in. In the kitchen: {everyone}." }

pub const call_to_start = "When everyone is here, any of you can type: start"

pub fn invites(name: Str, relative: Str, everyone: Str) -> Text {
  "{name} invites {relative}. In the kitchen: {everyone}."
}

pub fn uninvites(name: Str, relative: Str, everyone: Str) -> Text {
  "{name} uninvites {relative}. In the kitchen: {everyone}."
}

pub fn says(name: Str, words: Str) -> Text { "{name} says: {words}" }

pub fn goes_home(name: Str) -> Text { "{name} goes home." }

pub fn is_back(name: Str) -> Text { "{name} is back." }

// Baking

pub fn opening(widower: Str, card_page: Str, tips: Str) -> Text {
  """

    {widower} baked loaf 1 alone, guessing at the smudges (~~~). It wasn't hers.
    Now you have {game.sundays} Sundays together, with {game.loaves_per_sunday} loaves on each, to bake one that
    satisfies every memory. Whatever you can read on the card is true.

    {card_page}

    {tips}

    """
}

pub fn call_to_bake(loaf_number: Int) -> Text {
  "{sunday_and_loaf(loaf_number)} Your turn. Type: change ITEM AMOUNT"
}

pub fn whose_turn(baker: Str, loaf_number: Int) -> Text {
  "{sunday_and_loaf(loaf_number)} It's {baker}'s turn."
}

fn sunday_and_loaf(number: Int) -> Text {
  "Sunday {game.sunday_of(number)} of {game.sundays}, loaf {number} of {game.max_loaves}."
}

pub fn bakes(baker: Str, item: Item, loaves: [Entry]) -> Text {
  changed = change(item, loaves[loaves.size - 2].recipe, loaves[loaves.size - 1].recipe)
  "\n{baker} changes {changed}, and bakes loaf {loaves.size}."
}

pub fn skips(name: Str, names: [Text], awaited: [Size]) -> Text {
  "{name} won't wait any longer for {listed(names, awaited)}."
}

// Comparing

pub fn call_to_compare(loaf_number: Int) -> Text {
  if loaf_number == 2 { return "Compare it with the first loaf. Type: compare 1" }
  "Compare it with an earlier loaf. Type: compare N (from 1 to {loaf_number - 1})"
}

pub fn waiting_for(names: [Text], tasters: [Size]) -> Text {
  "Waiting for a comparison from {listed(names, tasters)}."
}

// As in: sourer than loaf 2, and closer to hers. "Nearly!"
pub fn remark(said: Remark) -> Text {
  quality = said.comparison.quality
  direction = match said.comparison.direction {
    :less => "{quality.less} than"
    :same => "as {quality.high} as"
    :more => "{quality.more} than"
  }

  progress = match said.comparison.progress {
    :right => "just like hers"
    :closer => "closer to hers"
    :no_closer => "no closer to hers"
    :further => "further from hers"
  }

  own_words = if said.words.is_empty() { "" } else { " \"{said.words}\"" }
  "{direction} loaf {said.earlier}, and {progress}.{own_words}"
}

pub fn compares(name: Str, said: Remark) -> Text { "{name}: It's {remark(said)}" }

// The comparison of a player who is away or skipped.
pub fn sends_word(names: [Text], said: Remark) -> Text {
  "{names[said.speaker]} sends word: It's {remark(said)}"
}

// Relatives' letters

pub fn first_letter(names: [Text], letter: FirstLetter) -> Text {
  "{names[letter.relative]} writes: Loaf 1 is {taste(letter.quality, letter.taste)}."
}

pub fn first_letters(names: [Text], first: Entry) -> Text {
  first.first_letters.map(letter => first_letter(names, letter)).join("\n")
}

pub fn call_to_ask(names: [Text], relatives: [Size], loaf_number: Int) -> Text {
  whom = listed(names, relatives)
  if loaf_number == 2 { return "You can ask {whom} about loaf 2. Type: ask NAME 1" }
  "You can ask {whom} about loaf {loaf_number}. Type: ask NAME N (from 1 to {loaf_number - 1})"
}

pub fn asks(player: Str, relative: Str) -> Text { "{player} asks {relative} about this loaf." }

pub fn answer(names: [Text], loaf_number: Int, said: Remark) -> Text {
  "{names[said.speaker]} writes: Loaf {loaf_number} is {remark(said)}"
}

// Scores

pub fn score(shown: Score, family_size: Int) -> Text {
  "Just like hers for {how_many(shown, family_size)}."
}

pub fn best_loaf(loaf_number: Int, shown: Score, family_size: Int) -> Text {
  "loaf {loaf_number}, just like hers for {how_many(shown, family_size)}."
}

fn how_many(shown: Score, family_size: Int) -> Text {
  "{if shown.is_exact { "" } else { "at least " }}{shown.count} of {family_size}"
}

// Ending a game

pub fn asks_to_stop(name: Str) -> Text { "{name} asks to call off the game." }

pub fn yet_to_agree(names: [Text], holdouts: [Size]) -> Text {
  "Yet to agree: {listed(names, holdouts)}. To agree, type: stop"
}

pub fn ending(outcome: Outcome, widower: Str, last_page: Str) -> Text {
  "\n{closing_scene(outcome, widower)}\n\n{last_page}\n\nTo play again, type: start"
}

fn closing_scene(outcome: Outcome, widower: Str) -> Text {
  match outcome {
    :won => """
      Nobody speaks. {widower} cuts another slice, and eats it standing at the window.
      "That's it. That's the way she made it." You have won.
      """
    :out_of_sundays => """
      The Sundays have run out, and the loaf isn't quite hers. {widower} wraps it in her cloth.
      "Still, it got you all round the table."
      """
    :called_off => """
      You have called off the game. {widower} hangs her apron back on its hook.
      "Another time, then."
      """
  }
}

// What a player who missed the ending is told.
pub fn game_over(last_page: Str) -> Text {
  "That game is over.\n\n{last_page}\n\nNeed a seat for another game? Type: join KITCHEN NAME"
}
