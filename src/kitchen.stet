// One family's kitchen: who has a seat, and what each of them is told.
import unicode
import ./command { Action }
import ./diary
import ./game { Game, Outcome }
import ./mail { ClientId, Mail }
import ./pages
import ./puzzle { PlayerCount }
import ./recipe { Item, Notch }
import ./wording

// The seats are given out in this order.
const roles: List<Text> = [
  "her husband", "her daughter", "her son", "her granddaughter", "her brother", "her sister",
]

// A player who leaves during a game keeps their seat, since their memory still counts.
data Seat { name: Text, client: ClientId? }

// During a game, a player's number is the position of their seat.
pub type Kitchen {
  seats: List<Seat> = [],
  game: Game? = none,
  last_page: Text? = none,  // of the latest game that ended
}

pub type Refusal = name_taken | full | too_few_players | not_started | already_started

pub Refusal is Shown {
  fn text(self) -> Text {
    match self {
      :name_taken => "someone in that kitchen already has that name."
      :full => "all {roles.size} seats in that kitchen are taken."
      :too_few_players => "it takes at least {puzzle.min_players} to bake. Wait for the family."
      :not_started => "the baking hasn't begun. Type: start"
      :already_started => "that kitchen is in the middle of a game."
    }
  }
}

pub fn Kitchen.new() -> Kitchen { Kitchen {} }

pub fn Kitchen.is_empty(self) -> Bool { @seats.all(seat => seat.client is none) }

pub fn Kitchen.join(edit self, edit mail: Mail, client: ClientId, name: Str) {
  if @game is not none { fail Refusal.already_started }
  key = unicode.name_key(name)
  if @seats.any(seat => unicode.name_key(seat.name) == key) { fail Refusal.name_taken }
  if @seats.size >= roles.size { fail Refusal.full }

  @seats.push(Seat { name, client })
  @announce(edit mail, "{name} comes in. In the kitchen: {@family()}.")
  mail.send(client, "When everyone is here, any of you can type: start")
}

pub fn Kitchen.leave(edit self, edit mail: Mail, client: ClientId) {
  player = @seat_of(client)
  @seats[player].client = none
  @announce(edit mail, "{@seats[player].name} goes home.")
  if @game is none { _ = @seats.remove(player) }
}

// The seed deals the puzzle, if the action starts a game.
pub fn Kitchen.act(edit self, edit mail: Mail, client: ClientId, action: Action, seed: Int) {
  player = @seat_of(client)
  match action {
    :say(words) => @announce(edit mail, "{@seats[player].name} says: {words}")
    :start => @start(edit mail, seed)
    :change(item, notch) => @change(edit mail, player, item, notch)
    :compare(earlier, words) => {
      @compare(edit mail, player, earlier, words)
      @move_on(edit mail)
    }
    :show_diary => mail.send(client, @diary_page())
    :show_card => mail.send(client, pages.smudged_card(@playing()))
    :show_memory => mail.send(client, pages.private_notes(@playing(), player))
  }
}

fn Kitchen.playing(self) -> read Game { @game else fail Refusal.not_started }

fn Kitchen.diary_page(self) -> Text {
  if @game is some(played) { return diary.entries(played, @names()) }
  @last_page else fail Refusal.not_started
}

fn Kitchen.start(edit self, edit mail: Mail, seed: Int) {
  if @game is not none { fail Refusal.already_started }
  player_count = PlayerCount.of(@seats.size) else fail Refusal.too_few_players
  started = Game(puzzle.deal(seed, player_count))
  @game = started

  @announce(edit mail, """

    {@seats[0].name} baked loaf 1 alone, guessing at the smudges (~~~). It wasn't hers.
    Now you have {game.sundays} Sundays together, with {game.loaves_per_sunday} loaves on each, to bake one that
    satisfies every memory. Whatever you can read on the card is true.

    {pages.smudged_card(started)}

    {pages.tips()}

    """)
  for player in 0..@seats.size {
    @tell(edit mail, player, pages.private_notes(started, player))
  }

  @call_baker(edit mail)
}

fn Kitchen.change(edit self, edit mail: Mail, baker: Size, item: Item, notch: Notch) {
  edit current = @game else fail Refusal.not_started
  before = current.latest().recipe
  current.change(baker, item, notch)

  played = @playing()
  number = played.diary.size
  change = wording.change(item, before, played.latest().recipe)
  @announce(edit mail, "\n{@seats[baker].name} changes {change}, and bakes loaf {number}.")
  for player in 0..@seats.size {
    @tell(edit mail, player, pages.private_taste(played, player, number))
  }

  if played.outcome() is some(outcome) { return @finish(edit mail, outcome) }
  @announce(edit mail, wording.call_to_compare(number))
}

fn Kitchen.compare(edit self, edit mail: Mail, player: Size, earlier: Int, words: Str) {
  edit current = @game else fail Refusal.not_started
  remark = current.compare(player, earlier, words)
  @announce(edit mail, "{@seats[player].name}: It's {wording.remark(remark)}")
}

// Calls the next baker once everyone has compared the loaf.
fn Kitchen.move_on(self, edit mail: Mail) {
  if @playing().tasters().is_empty() { @call_baker(edit mail) }
}

fn Kitchen.call_baker(self, edit mail: Mail) {
  played = @playing()
  number = played.diary.size + 1
  heading =
    "\nSunday {game.sunday_of(number)} of {game.sundays}, loaf {number} of {game.max_loaves}."
  for player in 0..@seats.size {
    call = if player == played.baker {
      "Your turn. Type: change ITEM AMOUNT"
    } else {
      "It's {@seats[played.baker].name}'s turn."
    }

    @tell(edit mail, player, "{heading} {call}")
  }
}

// Ends the game, and leaves the kitchen ready for another.
fn Kitchen.finish(edit self, edit mail: Mail, outcome: Outcome) {
  page = diary.last_page(@playing(), @names())
  @announce(edit mail, "\n{wording.ending(outcome, @seats[0].name)}\n\n{page}")
  @announce(edit mail, "\nTo play again, type: start")
  @last_page = page
  @game = none
  @seats.retain(seat => seat.client is not none)
}

fn Kitchen.seat_of(self, client: ClientId) -> Size {
  @seats.find_where(seat => seat.client == client) else panic("the client has no seat here")
}

fn Kitchen.names(self) -> List<Text> { @seats.map(seat => seat.name) }

fn Kitchen.family(self) -> Text {
  List.filled_by(@seats.size, player => "{@seats[player].name} ({roles[player]})").join(", ")
}

fn Kitchen.announce(self, edit mail: Mail, text: Str) {
  for player in 0..@seats.size { @tell(edit mail, player, text) }
}

fn Kitchen.tell(self, edit mail: Mail, player: Size, text: Str) {
  if @seats[player].client is some(client) { mail.send(client, text) }
}
