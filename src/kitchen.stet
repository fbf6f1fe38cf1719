// One family's kitchen. This file has its state, and `act`, which takes all that a seated player
// types. Its parts in kitchen/ do the work, and the sentences that they send are in wording.stet.
part kitchen/seats, kitchen/turns, kitchen/messages
part proofs/secrets, proofs/secret_steps, proofs/telling

import sha256
import ./command { Action }
import ./diary
import ./ending { Ending }
import ./game { Entry, Game, Outcome, Remark }
import ./mail { ClientId, Mail }
import ./names
import ./pages
import ./puzzle { FamilySize }
import ./recipe { Item, Notch }
import ./wording

const hold_time = 1h  // How long a game that everyone has left keeps its kitchen's name.

// A player who leaves during a game keeps their seat, since their memory still counts. It takes
// the key to get it back, so that nobody else can sit down and read that memory.
data Seat { name: Text, key: Text, client: ClientId? }

// During a game, a player's number is the position of their seat, and the relatives' come after.
pub type Kitchen {
  seats: List<Seat> = [],
  relatives: List<Text> = [],  // the names of those who are invited to play by post
  game: Game? = none,
  waiting_since: MonotonicTime = MonotonicTime.distant_past(),  // when the game last moved on
  stop_requests: List<ClientId> = [],  // who has asked to call off the game
  last_left_at: MonotonicTime = MonotonicTime.distant_past(),
  pub readonly ending: Ending? = none,  // of the latest game that ended
}
  // There's a memory for each seat, and for each relative.
  claim if @game is some(played) {
    played.player_count == @seats.size and played.family_size() == @seats.size + @relatives.size
  }

  claim @seats.size + @relatives.size <= 6

  // No connection has two seats.
  claim every later in 0..@seats.size {
    every earlier in 0..later {
      @seats[later].client is none or @seats[later].client != @seats[earlier].client
    }
  }

  // A request to stop outlives neither its game, nor its connection's place at the table.
  claim every client: ClientId {
    if @stop_requests.has(client) { @has_game() and @has_client(client) }
  }

pub spec fn Kitchen.has_client(self, client: ClientId) -> Bool {
  any seat in @seats { seat.client == client }
}

spec fn Kitchen.is_seated(self, client: ClientId?, player: Int) -> Bool {
  0 <= player < @seats.size and @seats[player].client == client
}

// Whether everyone who is connected has asked to stop, apart from this client.
spec fn Kitchen.have_others_agreed(self, client: ClientId) -> Bool {
  every seat in @seats {
    if seat.client is some(other) { other == client or @stop_requests.has(other) }
  }
}

// Whether the game goes on as before, with the same requests to stop, except for that of `gone`.
spec fn Kitchen.has_same_requests_as(self, was: Kitchen, gone: ClientId?) -> Bool {
  @has_game() == was.has_game() and every client: ClientId {
    @stop_requests.has(client) == (was.stop_requests.has(client) and gone != client)
  }
}

spec fn Kitchen.last_page(self) -> Text? { @ending?.page }

pub type Refusal =
  | name_taken
  | full
  | too_few_players
  | not_started
  | already_started
  | name_in_use
  | no_such_seat
  | no_such_relative
  | too_soon(Duration)

pub Refusal is Shown {
  fn text(self) -> Text {
    match self {
      :name_taken => "someone in that kitchen already has that name."
      :full => "all {puzzle.max_family_size} seats in that kitchen are taken."
      :too_few_players => "it takes at least {puzzle.min_family_size} to bake. Wait for the family, or type: invite NAME"
      :not_started => "the baking hasn't begun. Type: start"
      :already_started => "that kitchen is in the middle of a game."
      :name_in_use => """
        a game is going on in that kitchen. Pick another, or type: rejoin KITCHEN KEY
        Its players can also call it off, if they each type: stop
        """
      :no_such_seat => """
        no seat there has that key. Seats are only kept during a game.
        Type: join KITCHEN NAME (and then, if you missed the ending: diary)
        """
      :no_such_relative => "no relative by that name has been invited."
      :too_soon(left) =>
        "give them another {left.ms().ceil_div(1000).with_noun("second", "seconds")}."
    }
  }
}

pub fn Kitchen.new() -> Kitchen { Kitchen {} }

pub fn Kitchen.is_empty(self) -> Bool { @seats.all(seat => seat.client is none) }

pub fn Kitchen.has_game(self) -> Bool { @game is not none }

fn Kitchen.playing(self) -> edit Game { @game else panic("no game is being played") }

pub fn Kitchen.is_abandoned(self, now: MonotonicTime) -> Bool {
  @is_empty() and now - @last_left_at >= hold_time
}

// The seed deals the puzzle, if the action starts a game.
pub fn Kitchen.act(
  edit self,
  edit mail: Mail,
  client: ClientId,
  action: Action,
  now: MonotonicTime,
  seed: Int,
) {
  spec was = old self

  // A turn is only taken from the baker's own connection, and with the change that they asked for.
  claim before Game.change(_, baker, item, notch) {
    was.is_seated(client, baker) and action == :change(item, notch)
  }

  // The server may compare for a player who is away or skipped, but it puts no words in their
  // mouth.
  spec is_fair_skip = action is :skip and now - was.waiting_since >= 2m
  claim before Game.compare(_, taster, earlier, words) {
    is_own = was.is_seated(client, taster) and action == :compare(earlier, words)
    is_own or words == "" and (was.is_seated(none, taster) or is_fair_skip)
  }

  // A relative only answers a player who asks them, and about the loaf that was asked for.
  claim before Game.ask(_, relative, earlier) {
    was.has_client(client)
      and action is :ask(name, asked)
      and asked == earlier
      and was.relative_called(name) == relative
  }

  // Asking a relative ends no game, costs no turn, and is nobody's own comparison.
  claim if action is :ask(_, _) and was.game is some(played) {
    @game is some(after) and after.baker == played.baker and every player: Size {
      after.owes_comparison(player) == played.owes_comparison(player)
    }
  }

  // Only an invitation, or taking one back, changes the relatives, and never during a game.
  claim @relatives == was.relatives
    or succeeds and not was.has_game() and action is :invite(_) | :uninvite(_)

  // Nobody loses their turn unless they're away, or are the baker whom a skip was waiting for.
  claim before Game.pass_turn(played) {
    action is :change(_, _) and was.is_seated(client, played.baker)
      or is_fair_skip and was.playing().tasters().is_empty() and played.baker == was.playing().baker
      or was.is_seated(none, played.baker)
  }

  // A game is never called off while a player who is connected hasn't agreed.
  spec is_agreed_stop =
    action is :stop and was.has_client(client) and was.have_others_agreed(client)
  claim before Game.call_off(_) { is_agreed_stop }

  // During a game, `stop` is always accepted. It ends the game, or else leaves it just as it was.
  claim if action is :stop {
    match was.game {
      none => fails
      some(played) => if played.outcome() is none {
        succeeds and @game == if is_agreed_stop { none } else { was.game }
      }
    }
  }

  // Only a player's own `stop` counts as their request, and it stands until the next loaf.
  claim every asker: ClientId {
    have_lapsed = succeeds and action is :change(_, _) or not @has_game()
    @stop_requests.has(asker)
      == (not have_lapsed and (was.stop_requests.has(asker) or action is :stop and asker == client))
  }

  claim before puzzle.deal(dealt_from, _) { dealt_from == seed }

  // Each move starts the wait for a skip afresh, and nothing else that a player types does.
  spec is_move = action is :start | :change(_, _) | :compare(_, _) | :skip
  claim if succeeds and @has_game() {
    @waiting_since == if is_move { now } else { was.waiting_since }
  }

  // A player's fair change, comparison or question is always accepted.
  claim if was.game is some(played) {
    match action {
      :change(item, notch) => succeeds
        == (was.is_seated(client, played.baker)
          and played.outcome() is none
          and played.tasters().is_empty()
          and notch != played.latest().recipe.notch(item))
      :compare(earlier, _) => succeeds
        == (1 <= earlier < played.diary.size
          and any taster in played.tasters() { was.is_seated(client, taster) })
      :ask(name, earlier) => succeeds
        == (1 <= earlier < played.diary.size
          and was.relative_called(name) is some(relative)
          and played.correspondents().has(relative))
      else => true
    }
  }

  // Whoever asks for a page gets that of their own game, and their own memory.
  claim if was.game is some(played) and was.player_at(client) is some(player) {
    told = mail.texts_for(client)
    earlier = (old mail).texts_for(client)
    match action {
      :show_card => told
        == earlier + ["{pages.smudged_card(played.card(), played.diary)}\n{was.prompt(player)}"]
      :show_diary => told == earlier + [diary.entries(played.diary, was.names(), was.seats.size)]
      :show_memory =>
        told == earlier + [pages.private_notes(played.dealt().memories[player], played.diary)]
      else => true
    }
  }

  // Nobody outside the kitchen is told anything.
  claim before Mail.send(_, to, _) { was.has_client(to) }

  // The last page only comes out for a loaf that wins, for the last loaf of all, or by agreement.
  claim if was.game is some(played) and not @has_game() and not is_agreed_stop {
    action is :change(item, notch)
      and (played.dealt().is_solved_by(played.latest().recipe.changed(item, notch))
        or played.diary.size + 1 == game.max_loaves)
  }

  // An ending is held for later exactly as its game ends, if anyone missed it.
  claim mail.held
    == if was.has_game() and not @has_game() and @ending?.was_missed() == true {
      @ending
    } else {
      (old mail).held
    }

  // Everyone keeps their seat, except that those who are away lose theirs when the game ends.
  claim @seats
    == if was.has_game() and not @has_game() {
      was.seats.filter(seat => seat.client is not none)
    } else {
      was.seats
    }

  @carry_out(edit mail, client, action, now, seed)
  if moves_the_game(action) { @move_on(edit mail, now) }
}

fn moves_the_game(action: Action) -> Bool {
  action is :start | :change(_, _) | :compare(_, _) | :skip
}

fn needs_game(action: Action) -> Bool {
  action is not :say(_) | :invite(_) | :uninvite(_) | :start | :show_diary
}

// This is the part of `act` that comes before `move_on`. It's a function so that the proof of
// secrecy can stop between the two (`carried_out` in proofs/secret_steps.stet).
fn Kitchen.carry_out(
  edit self,
  edit mail: Mail,
  client: ClientId,
  action: Action,
  now: MonotonicTime,
  seed: Int,
) {
  player = @seat_of(client)
  if @game is none and needs_game(action) { fail Refusal.not_started }

  match action {
    :say(words) => @announce(edit mail, wording.says(@seats[player].name, words))
    :invite(name) => @invite(edit mail, player, name)
    :uninvite(name) => @uninvite(edit mail, player, name)
    :start => @start(edit mail, seed)
    :change(item, notch) => @change(edit mail, player, item, notch)
    :compare(earlier, words) => @compare(edit mail, player, earlier, words)
    :ask(name, earlier) => @ask(edit mail, player, name, earlier)
    :skip => @skip(edit mail, player, now)
    :stop => @ask_to_stop(edit mail, client)
    :show_diary => mail.send(client, @diary_page())
    :show_card => mail.send(client, "{@card_page()}\n{@prompt(player)}")
    :show_memory => mail.send(client, @notes(player))
  }
}
