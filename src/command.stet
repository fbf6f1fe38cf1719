// Reads the lines that players type.
import unicode
import ./names
import ./recipe { Item, Notch }
import ./wording

const max_own_words_length = 40  // of what a player adds to a comparison

pub type Command =
  | help
  | tips
  | quit
  | join(kitchen: Text, name: Text)
  | rejoin(kitchen: Text, key: Text)
  | act(Action)

// What a player can do once they have a seat in a kitchen.
pub type Action =
  | say(Text)
  | invite(name: Text)
  | uninvite(name: Text)
  | start
  | skip
  | stop
  | show_card
  | show_diary
  | show_memory
  | change(Item, Notch)
  | compare(earlier: Int, words: Text)
  | ask(name: Text, earlier: Int)

pub const help = """
  join KITCHEN NAME   take a seat; agree on the kitchen's name beforehand
  rejoin KITCHEN KEY  get your seat back, or see the ending that you missed
  invite NAME         add a relative who lives far away, and plays by post
  uninvite NAME       take back a relative's invitation
  start               begin, once the whole family is there
  change ITEM AMOUNT  on your turn, bake with one change, as in: change rye 50
  compare N [WORDS]   compare the new loaf with loaf N, and add a few words
  ask NAME N          have a relative compare it with loaf N, once each Sunday
  card                her card, the latest recipe and the allowed amounts
  diary               every change, comparison and letter; it also keeps score
  memory              what only you remember, and what you made of each loaf
  tips                what each ingredient and timing does
  skip                go on without a player who is keeping everyone waiting
  stop                call off the game, if everyone who is here types it too
  say WORDS           talk to everyone in your kitchen
  help, quit
  """

// A line that isn't a command. One that was meant as a `join` still uses up a warning.
pub data BadLine { mistake: Mistake, is_join: Bool }

pub type Mistake =
  | not_text
  | unknown_command
  | usage(Text)
  | not_alone(verb: Text)
  | bad_name
  | unknown_item
  | bad_amount(Item)
  | long_own_words

pub Mistake is Shown {
  fn text(self) -> Text {
    match self {
      :not_text => "I can only read plain text."
      :unknown_command => "I don't know that command. Type: help"
      :usage(form) => "that command goes like this: {form}"
      :not_alone(verb) => "{verb} goes on a line by itself. To talk, type: say WORDS"
      :bad_name => "a name is one word of up to {names.max_length} letters or digits."
      :long_own_words => "keep it brief: {max_own_words_length} characters at most."
      :unknown_item => "you can change: {Item.all.map(item => item.name).join(", ")}."
      :bad_amount(item) => "the allowed amounts of {item.name} are {wording.allowed_amounts(item)}."
    }
  }
}

// Returns none for a blank line.
pub fn parse(line: [u8]) -> Command? {
  text = line.utf8_lossy()  // Even a line that isn't UTF-8 may be meant as a `join`.
  words = unicode.words(text)
  verb = (try words.first()).lower_ascii()
  is_join = verb == "join"
  if not is_plain_text(line, words) { fail BadLine { mistake: :not_text, is_join } }
  parse_words(verb, words) catch mistake { fail BadLine { mistake, is_join } }
}

// With a control character, one player's words could redraw another's screen.
fn is_plain_text(line: [u8], words: [Str]) -> Bool {
  for word in words {
    for c in word.chars {
      if c.is_unsafe_to_print() { return false }
    }
  }

  line.utf8() is not none
}

// The verb is the first of the words, in lower case.
fn parse_words(verb: Str, words: [Str]) -> Command {
  rest = words[1..]
  match verb {
    "help" => :help
    "tips" => :tips
    "quit" => alone(:quit, words)
    "start" => alone(:act(:start), words)
    "diary" => :act(:show_diary)
    "skip" => alone(:act(:skip), words)
    "stop" => alone(:act(:stop), words)
    "card" => :act(:show_card)
    "memory" => :act(:show_memory)
    "join" => {
      [kitchen, name] = rest else fail Mistake.usage("join KITCHEN NAME")
      :join(names.of_kitchen(parse_name(kitchen)), parse_name(name))
    }
    "rejoin" => {
      [kitchen, key] = rest else fail Mistake.usage("rejoin KITCHEN KEY")

      // The server spelled this name, and folding its case may have made it longer than a new one.
      :rejoin(names.of_kitchen(kitchen), key)
    }
    "invite" => {
      [name] = rest else fail Mistake.usage("invite NAME")
      :act(:invite(parse_name(name)))
    }
    "uninvite" => {
      // Any spelling of a relative's name will do, even one that's too long for a new name.
      [name] = rest else fail Mistake.usage("uninvite NAME")
      :act(:uninvite(name))
    }
    "change" => :act(parse_change(rest))
    "compare" => :act(parse_compare(rest))
    "ask" => :act(parse_ask(rest))
    "say" => {
      if rest.is_empty() { fail Mistake.usage("say WORDS") }
      :act(:say(rest.join(" ")))
    }
    else => fail Mistake.unknown_command
  }
}

// A line such as "start when Cy gets here" is talk that lacks its `say`, and mustn't be obeyed.
fn alone(take command: Command, words: [Str]) -> Command {
  if words.size > 1 { fail Mistake.not_alone(words[0].lower_ascii()) }
  command
}

// The amount may be followed by its unit, as it is on the card.
fn parse_change(words: [Str]) -> Action {
  if words.size is not 2 | 3 { fail Mistake.usage("change ITEM AMOUNT") }
  item = Item.from_name(words[0].lower_ascii()) else fail Mistake.unknown_item
  typed = words[1..].join(" ").lower_ascii()
  amount = typed.trim_suffix(item.unit).trim().to_int() else fail Mistake.bad_amount(item)
  :change(item, item.notch_for(amount) else fail Mistake.bad_amount(item))
}

fn parse_compare(words: [Str]) -> Action {
  earlier =
    words.first()?.to_int() else fail Mistake.usage("compare N [WORDS], where N is a loaf's number")
  own_words = words[1..].join(" ")
  if own_words.char_count() > max_own_words_length { fail Mistake.long_own_words }
  :compare(earlier, own_words)
}

fn parse_ask(words: [Str]) -> Action {
  if words is [name, number] and number.to_int() is some(earlier) { return :ask(name, earlier) }
  fail Mistake.usage("ask NAME N, where N is an earlier loaf")
}

fn parse_name(word: Str) -> Text { names.parse(word) else fail Mistake.bad_name }
