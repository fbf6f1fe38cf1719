// One family's kitchen: who has a seat, and what each of them is told.
part proofs/secrets, proofs/secret_steps, proofs/telling

import sha256
import unicode
import ./command { Action }
import ./diary
import ./game { Entry, Game, Outcome, Remark }
import ./mail { ClientId, Mail }
import ./pages
import ./puzzle { FamilySize }
import ./recipe { Item, Notch }
import ./wording

const patience = 2m   // How long the family waits for a player before anyone may skip them.
const hold_time = 1h  // How long a game that everyone has left keeps its kitchen's name.

// A player who leaves during a game keeps their seat, since their memory still counts. It takes
// the key to get it back, so that nobody else can sit down and read that memory.
data Seat { name: Text, key: Text, client: ClientId? }

// During a game, a player's number is the position of their seat, and the relatives' come after.
pub type Kitchen {
  seats: List<Seat> = [],
  relatives: List<Text> = [],  // the names of those who are invited to play by post
  game: Game? = none,
  waiting_since: MonotonicTime = MonotonicTime.distant_past(),  // when the game last moved on
  stop_requests: List<ClientId> = [],  // who has asked to call off the game
  last_left_at: MonotonicTime = MonotonicTime.distant_past(),
  last_page: Text? = none,       // of the latest game that ended
  absent_keys: List<Text> = [],  // of the players who were away when it did
}
  // There's a memory for each seat, and for each relative.
  claim if @game is some(played) {
    played.player_count == @seats.size and played.family_size() == @seats.size + @relatives.size
  }

  claim @seats.size + @relatives.size <= 6

  // No connection has two seats.
  claim every later in 0..@seats.size {
    every earlier in 0..later {
      @seats[later].client is none or @seats[later].client != @seats[earlier].client
    }
  }

  // A request to stop outlives neither its game, nor its connection's place at the table.
  claim every client: ClientId {
    if @stop_requests.has(client) { @has_game() and @has_client(client) }
  }

pub spec fn Kitchen.has_client(self, client: ClientId) -> Bool {
  any seat in @seats { seat.client == client }
}

spec fn Kitchen.is_seated(self, client: ClientId?, player: Int) -> Bool {
  0 <= player < @seats.size and @seats[player].client == client
}

// Whether everyone who is connected has asked to stop, apart from this client.
spec fn Kitchen.have_others_agreed(self, client: ClientId) -> Bool {
  every seat in @seats {
    if seat.client is some(other) { other == client or @stop_requests.has(other) }
  }
}

// Whether the game goes on as before, with the same requests to stop, except for that of `gone`.
spec fn Kitchen.has_same_requests_as(self, was: Kitchen, gone: ClientId?) -> Bool {
  @has_game() == was.has_game() and every client: ClientId {
    @stop_requests.has(client) == (was.stop_requests.has(client) and gone != client)
  }
}

// The last page of a game, and the keys of the players who were away when it ended.
pub type MissedEnding { keys: List<Text>, page: Text }

pub fn MissedEnding.page_for(self, key: Str) -> Text? {
  claim result == if @keys.has(key) { some(@page) } else { none }

  if @keys.any(kept => sha256.constant_time_eq(kept, key)) { @page } else { none }
}

pub type Refusal =
  | name_taken
  | full
  | too_few_players
  | not_started
  | already_started
  | name_in_use
  | no_such_seat
  | no_such_relative
  | too_soon(Duration)

pub Refusal is Shown {
  fn text(self) -> Text {
    match self {
      :name_taken => "someone in that kitchen already has that name."
      :full => "all {puzzle.max_family_size} seats in that kitchen are taken."
      :too_few_players => "it takes at least {puzzle.min_family_size} to bake. Wait for the family, or type: invite NAME"
      :not_started => "the baking hasn't begun. Type: start"
      :already_started => "that kitchen is in the middle of a game."
      :name_in_use => """
        a game is going on in that kitchen. Pick another, or type: rejoin KITCHEN KEY
        Its players can also call it off, if they each type: stop
        """
      :no_such_seat => """
        no seat there has that key. Seats are only kept during a game.
        Type: join KITCHEN NAME (and then, if you missed the ending: diary)
        """
      :no_such_relative => "no relative by that name has been invited."
      :too_soon(left) =>
        "give them another {left.ms().ceil_div(1000).with_noun("second", "seconds")}."
    }
  }
}

pub fn Kitchen.new() -> Kitchen { Kitchen {} }

pub fn Kitchen.is_empty(self) -> Bool { @seats.all(seat => seat.client is none) }

pub fn Kitchen.has_game(self) -> Bool { @game is not none }

pub fn Kitchen.is_abandoned(self, now: MonotonicTime) -> Bool {
  @is_empty() and now - @last_left_at >= hold_time
}

// Returns none unless someone was away when the latest game ended.
pub fn Kitchen.missed_ending(self) -> MissedEnding? {
  if @absent_keys.is_empty() { return none }
  MissedEnding { keys: @absent_keys, page: try @last_page }
}

pub fn Kitchen.join(edit self, edit mail: Mail, client: ClientId, name: Str, key: Str) {
  proved require not @has_client(client)

  claim @seats == if succeeds { old @seats + [Seat { name, key, client }] } else { old @seats }
  claim @has_same_requests_as(old self, gone: none)
  claim @relatives == old @relatives

  if @has_game() { fail Refusal.name_in_use }
  check_room(@names(), name)

  @seats.push(Seat { name, key, client })
  @announce(edit mail, wording.comes_in(name, @family()))
  mail.send(client, wording.call_to_start)
}

// Fails unless a family with these names can take in one more, as a player or as a relative.
fn check_room(names: [Text], name: Str) {
  if find_name(names, name) is not none { fail Refusal.name_taken }
  if names.size >= puzzle.max_family_size { fail Refusal.full }
}

fn find_name(names: [Text], typed: Str) -> Size? {
  names.find_where(name => as_read(name) == as_read(typed))
}

// Names are the same to a reader if they differ only in case, in the form of a letter, or in what
// can't be seen.
fn as_read(name: Str) -> Text {
  var seen = ""
  for c in name.chars {
    if not unicode.is_default_ignorable(c) { seen.push_char(c) }
  }

  unicode.name_key(unicode.nfkc(seen))
}

// Returns the client that had the seat, if the server hadn't yet seen its connection drop.
pub fn Kitchen.rejoin(
  edit self,
  edit mail: Mail,
  client: ClientId,
  key: Str,
  now: MonotonicTime,
) -> ClientId? {
  proved require not @has_client(client)

  // It takes a seat's key to get it, and the key opens no other.
  spec was = old self
  claim succeeds == any seat in was.seats { seat.key == key }
  claim if fails { self == was and mail == old mail }
  claim if succeeds {
    any at, seat in was.seats {
      seat.key == key
        and result == seat.client
        and @seats == was.seats.with_item_at(at, Seat { ..seat, client })
    }
  }

  claim if succeeds { @has_same_requests_as(was, gone: result) }
  claim @relatives == was.relatives

  was_empty = @is_empty()
  displaced = @take_seat(edit mail, client, key)
  if was_empty { @move_on(edit mail, now) }
  @remind(edit mail, client, was_empty)
  displaced
}

fn Kitchen.take_seat(edit self, edit mail: Mail, client: ClientId, key: Str) -> ClientId? {
  proved require not @has_client(client)

  player =
    @seats.find_where(seat => sha256.constant_time_eq(seat.key, key)) else fail Refusal.no_such_seat
  displaced = replace(edit @seats[player].client, client)
  @stop_requests.retain(asker => displaced != asker)
  @welcome_back(edit mail, client, player)
  displaced
}

// Moving on has already called the baker, unless this player has yet to compare.
fn Kitchen.remind(self, edit mail: Mail, client: ClientId, has_moved_on: Bool) {
  player = @seat_of(client)
  if @game is some(played) and (not has_moved_on or played.owes_comparison(player)) {
    mail.send(client, @prompt(player))
  }
}

pub fn Kitchen.leave(edit self, edit mail: Mail, client: ClientId, now: MonotonicTime) {
  // Only the client's own seat is given up, and during a game it's kept for them.
  spec was = old self
  claim any at, seat in was.seats {
    seat.client == client
      and @seats
        == if was.has_game() {
          was.seats.with_item_at(at, Seat { ..seat, client: none })
        } else {
          was.seats.without(at)
        }
  }

  claim every other: ClientId {
    @has_client(other) == (was.has_client(other) and other != client)
  }

  // Leaving never ends a game, even if everyone else has asked to stop.
  claim @has_same_requests_as(was, gone: client)
  claim @relatives == was.relatives

  player = @seat_of(client)
  @give_up_seat(edit mail, client, now)
  if @game is none {
    _ = @seats.remove(player)
  } else if @awaited().has(player) {
    @move_on(edit mail, now)
  }
}

fn Kitchen.give_up_seat(edit self, edit mail: Mail, client: ClientId, now: MonotonicTime) {
  player = @seat_of(client)
  @seats[player].client = none
  @stop_requests.retain(asker => asker != client)
  @last_left_at = now
  @announce(edit mail, wording.goes_home(@seats[player].name))
}

// The seed deals the puzzle, if the action starts a game.
pub fn Kitchen.act(
  edit self,
  edit mail: Mail,
  client: ClientId,
  action: Action,
  now: MonotonicTime,
  seed: Int,
) {
  spec was = old self

  // A turn is only taken from the baker's own connection, and with the change that they asked for.
  claim before Game.change(_, baker, item, notch) {
    was.is_seated(client, baker) and action == :change(item, notch)
  }

  // The server may compare for a player who is away or skipped, but it puts no words in their
  // mouth.
  spec is_fair_skip = action is :skip and now - was.waiting_since >= 2m
  claim before Game.compare(_, taster, earlier, words) {
    is_own = was.is_seated(client, taster) and action == :compare(earlier, words)
    is_own or words == "" and (was.is_seated(none, taster) or is_fair_skip)
  }

  // A relative only answers a player who asks them, and about the loaf that was asked for.
  claim before Game.ask(_, relative, earlier) {
    was.has_client(client)
      and action is :ask(name, asked)
      and asked == earlier
      and was.relative_called(name) == relative
  }

  // Asking a relative ends no game, costs no turn, and is nobody's own comparison.
  claim if action is :ask(_, _) and was.game is some(played) {
    @game is some(after) and after.baker == played.baker and every player: Size {
      after.owes_comparison(player) == played.owes_comparison(player)
    }
  }

  // Only an invitation, or taking one back, changes the relatives, and never during a game.
  claim @relatives == was.relatives
    or succeeds and not was.has_game() and action is :invite(_) | :uninvite(_)

  // Nobody loses their turn unless they're away, or are the baker whom a skip was waiting for.
  claim before Game.pass_turn(played) {
    action is :change(_, _) and was.is_seated(client, played.baker)
      or is_fair_skip and was.playing().tasters().is_empty() and played.baker == was.playing().baker
      or was.is_seated(none, played.baker)
  }

  // A game is never called off while a player who is connected hasn't agreed.
  spec is_agreed_stop =
    action is :stop and was.has_client(client) and was.have_others_agreed(client)
  claim before Game.call_off(_) { is_agreed_stop }

  // During a game, `stop` is always accepted. It ends the game, or else leaves it just as it was.
  claim if action is :stop {
    match was.game {
      none => fails
      some(played) => if played.outcome() is none {
        succeeds and @game == if is_agreed_stop { none } else { was.game }
      }
    }
  }

  // Only a player's own `stop` counts as their request, and it stands until the next loaf.
  claim every asker: ClientId {
    have_lapsed = succeeds and action is :change(_, _) or not @has_game()
    @stop_requests.has(asker)
      == (not have_lapsed and (was.stop_requests.has(asker) or action is :stop and asker == client))
  }

  claim before puzzle.deal(dealt_from, _) { dealt_from == seed }

  // Each move starts the wait for a skip afresh, and nothing else that a player types does.
  spec is_move = action is :start | :change(_, _) | :compare(_, _) | :skip
  claim if succeeds and @has_game() {
    @waiting_since == if is_move { now } else { was.waiting_since }
  }

  // A player's fair change, comparison or question is always accepted.
  claim if was.game is some(played) {
    match action {
      :change(item, notch) => succeeds
        == (was.is_seated(client, played.baker)
          and played.outcome() is none
          and played.tasters().is_empty()
          and notch != played.latest().recipe.notch(item))
      :compare(earlier, _) => succeeds
        == (1 <= earlier < played.diary.size
          and any taster in played.tasters() { was.is_seated(client, taster) })
      :ask(name, earlier) => succeeds
        == (1 <= earlier < played.diary.size
          and was.relative_called(name) is some(relative)
          and played.correspondents().has(relative))
      else => true
    }
  }

  // Whoever asks for a page gets that of their own game, and their own memory.
  claim if was.game is some(played) and was.player_at(client) is some(player) {
    told = mail.texts_for(client)
    earlier = (old mail).texts_for(client)
    match action {
      :show_card => told
        == earlier + ["{pages.smudged_card(played.card(), played.diary)}\n{was.prompt(player)}"]
      :show_diary => told == earlier + [diary.entries(played.diary, was.names(), was.seats.size)]
      :show_memory =>
        told == earlier + [pages.private_notes(played.dealt().memories[player], played.diary)]
      else => true
    }
  }

  // Nobody outside the kitchen is told anything.
  claim before Mail.send(_, to, _) { was.has_client(to) }

  // The last page only comes out for a loaf that wins, for the last loaf of all, or by agreement.
  claim if was.game is some(played) and not @has_game() and not is_agreed_stop {
    action is :change(item, notch)
      and (played.dealt().is_solved_by(played.latest().recipe.changed(item, notch))
        or played.diary.size + 1 == game.max_loaves)
  }

  // Everyone keeps their seat, except that those who are away lose theirs when the game ends.
  claim @seats
    == if was.has_game() and not @has_game() {
      was.seats.filter(seat => seat.client is not none)
    } else {
      was.seats
    }

  @carry_out(edit mail, client, action, now, seed)
  if moves_the_game(action) { @move_on(edit mail, now) }
}

fn moves_the_game(action: Action) -> Bool {
  action is :start | :change(_, _) | :compare(_, _) | :skip
}

fn needs_game(action: Action) -> Bool {
  action is not :say(_) | :invite(_) | :uninvite(_) | :start | :show_diary
}

fn Kitchen.carry_out(
  edit self,
  edit mail: Mail,
  client: ClientId,
  action: Action,
  now: MonotonicTime,
  seed: Int,
) {
  player = @seat_of(client)
  if @game is none and needs_game(action) { fail Refusal.not_started }

  match action {
    :say(words) => @announce(edit mail, wording.says(@seats[player].name, words))
    :invite(name) => @invite(edit mail, player, name)
    :uninvite(name) => @uninvite(edit mail, player, name)
    :start => @start(edit mail, seed)
    :change(item, notch) => @change(edit mail, player, item, notch)
    :compare(earlier, words) => @compare(edit mail, player, earlier, words)
    :ask(name, earlier) => @ask(edit mail, player, name, earlier)
    :skip => @skip(edit mail, player, now)
    :stop => @ask_to_stop(edit mail, client)
    :show_diary => mail.send(client, @diary_page())
    :show_card => mail.send(client, "{@card_page()}\n{@prompt(player)}")
    :show_memory => mail.send(client, @notes(player))
  }
}

fn Kitchen.playing(self) -> edit Game { @game else panic("no game is being played") }

fn Kitchen.card_page(self) -> Text { pages.smudged_card(@playing().card(), @playing().diary) }

fn Kitchen.diary_so_far(self) -> Text { diary.entries(@playing().diary, @names(), @seats.size) }

fn Kitchen.recap(self) -> Text { "\n{@diary_so_far()}\n\n{@card_page()}\n" }

fn Kitchen.welcome_back(self, edit mail: Mail, client: ClientId, player: Size) {
  claim every reader: ClientId {
    mail.texts_for(reader)
      == (old mail).texts_for(reader)
        + (if @has_client(reader) { [wording.is_back(@seats[player].name)] } else { [] })
        + (if reader == client and @has_game() { [@recap(), @notes(player)] } else { [] })
  }

  @announce(edit mail, wording.is_back(@seats[player].name))
  if not @has_game() { return }
  mail.send(client, @recap())
  mail.send(client, @notes(player))
}

fn Kitchen.notes(self, player: Size) -> Text {
  pages.private_notes(@playing().memory_of(player), @playing().diary)
}

fn Kitchen.tell_notes(self, edit mail: Mail) {
  claim every client: ClientId {
    mail.texts_for(client)
      == (old mail).texts_for(client)
        + if @player_at(client) is some(player) { [@notes(player)] } else { [] }
  }

  @tell_each(edit mail, List.filled_by(@seats.size, player => @notes(player)))
}

fn Kitchen.taste(self, player: Size) -> Text {
  played = @playing()
  pages.private_taste(played.memory_of(player), played.diary.size, played.latest().recipe)
}

// Tells everyone what was changed, and each player how the new loaf tastes to them.
fn Kitchen.tell_of_loaf(self, edit mail: Mail, baker: Size, item: Item) {
  claim every client: ClientId {
    mail.texts_for(client)
      == (old mail).texts_for(client)
        + if @player_at(client) is some(player) {
          [wording.bakes(@seats[baker].name, item, @playing().diary), @taste(player)]
        } else {
          []
        }
  }

  @announce(edit mail, wording.bakes(@seats[baker].name, item, @playing().diary))
  @tell_each(edit mail, List.filled_by(@seats.size, player => @taste(player)))
}

fn Kitchen.diary_page(self) -> Text {
  if @has_game() { return @diary_so_far() }
  @last_page else fail Refusal.not_started
}

fn Kitchen.invite(edit self, edit mail: Mail, player: Size, name: Str) {
  if @has_game() { fail Refusal.already_started }
  check_room(@names(), name)

  @relatives.push(name)
  @announce(edit mail, wording.invites(@seats[player].name, name, @family()))
}

fn Kitchen.uninvite(edit self, edit mail: Mail, player: Size, typed: Str) {
  if @has_game() { fail Refusal.already_started }

  name = @relatives.remove(find_name(@relatives, typed) else fail Refusal.no_such_relative)
  @announce(edit mail, wording.uninvites(@seats[player].name, name, @family()))
}

fn Kitchen.start(edit self, edit mail: Mail, seed: Int) {
  // Each player gets the opening, their own notes, and the first letters as they are in the diary.
  claim if succeeds {
    letters: [Text] = if @relatives.is_empty() {
      []
    } else {
      [wording.first_letters(@names(), @playing().latest())]
    }

    every client: ClientId {
      mail.texts_for(client)
        == (old mail).texts_for(client)
          + if @player_at(client) is some(player) {
            [wording.opening(@seats[0].name, @card_page(), pages.tips()), @notes(player)] + letters
          } else {
            []
          }
    }
  }

  if @game is not none { fail Refusal.already_started }
  family_size = FamilySize.of(@seats.size + @relatives.size) else fail Refusal.too_few_players
  @game = Game(puzzle.deal(seed, family_size), @relatives.size)

  @announce(edit mail, wording.opening(@seats[0].name, @card_page(), pages.tips()))
  @tell_notes(edit mail)
  if not @relatives.is_empty() {
    @announce(edit mail, wording.first_letters(@names(), @playing().latest()))
  }
}

fn Kitchen.change(edit self, edit mail: Mail, baker: Size, item: Item, notch: Notch) {
  @bake(edit mail, baker, item, notch)
  @serve(edit mail)
}

fn Kitchen.bake(edit self, edit mail: Mail, baker: Size, item: Item, notch: Notch) {
  @playing().change(baker, item, notch)
  @stop_requests.clear()
  @tell_of_loaf(edit mail, baker, item)
}

// Calls for comparisons of the new loaf, unless it has ended the game.
fn Kitchen.serve(edit self, edit mail: Mail) {
  if @playing().outcome() is some(outcome) { return @finish(edit mail, outcome) }
  @announce(edit mail, @with_whom_to_ask(wording.call_to_compare(@playing().diary.size)))
}

fn Kitchen.compare(edit self, edit mail: Mail, player: Size, earlier: Int, words: Str) {
  remark = @playing().compare(player, earlier, words)
  @announce(edit mail, wording.compares(@seats[player].name, remark))
}

fn Kitchen.ask(edit self, edit mail: Mail, player: Size, typed: Str, earlier: Int) {
  // Everyone is told who asked, and gets the letter that has just gone in the diary.
  spec was = old self
  claim if fails { self == was and mail == old mail }
  claim if succeeds {
    @playing().latest().remarks.last() is some(written) and @has_announced(old mail, mail, [
      wording.asks(@seats[player].name, @names()[written.speaker]),
      wording.answer(@names(), @playing().diary.size, written),
    ])
  }

  relative = @relative_called(typed) else fail Refusal.no_such_relative
  said = @playing().ask(relative, earlier)
  @announce(edit mail, wording.asks(@seats[player].name, @names()[relative]))
  @announce(edit mail, wording.answer(@names(), @playing().diary.size, said))
}

// Returns the relative's number in the family.
fn Kitchen.relative_called(self, typed: Str) -> Size? {
  @seats.size + try find_name(@relatives, typed)
}

fn Kitchen.skip(edit self, edit mail: Mail, player: Size, now: MonotonicTime) {
  spec was = old self
  claim if succeeds {
    words =
      sent_words(was.names(), @playing().latest().remarks[was.playing().latest().remarks.size..])
    notice = wording.skips(was.seats[player].name, was.names(), was.awaited())
    @has_announced(old mail, mail, [notice] + words)
  }

  waited = now - @waiting_since
  if waited < patience { fail Refusal.too_soon(patience - waited) }

  @announce(edit mail, wording.skips(@seats[player].name, @names(), @awaited()))
  tasters = @playing().tasters()
  if tasters.is_empty() { @playing().pass_turn() } else { @compare_for(edit mail, tasters) }
}

// Calls off the game, if nobody who is here has yet to agree.
fn Kitchen.ask_to_stop(edit self, edit mail: Mail, client: ClientId) {
  proved require @has_game()

  spec was = old self
  claim if @has_game() { self == Kitchen { ..was, stop_requests: @stop_requests } }

  // Everyone is told who asked, and then who has yet to agree, or else the ending.
  claim if succeeds {
    asking = wording.asks_to_stop(was.seats[was.seat_of(client)].name)
    answer = if @has_game() {
      wording.yet_to_agree(@names(), @holdouts())
    } else {
      wording.ending(:called_off, was.seats[0].name, @last_page else "")
    }

    was.has_announced(old mail, mail, [asking, answer])
  }

  @announce(edit mail, wording.asks_to_stop(@seats[@seat_of(client)].name))
  @stop_requests.push_unique(client)

  holdouts = @holdouts()
  if holdouts.is_empty() {
    @playing().call_off()
    @finish(edit mail, :called_off)
  } else {
    @announce(edit mail, wording.yet_to_agree(@names(), holdouts))
  }
}

// Returns the players who are here, and haven't asked to stop.
fn Kitchen.holdouts(self) -> List<Size> {
  claim result.is_empty() == every seat in @seats {
    if seat.client is some(client) { @stop_requests.has(client) }
  }

  holdouts_at(@seats.map(seat => seat.client), @stop_requests)
}

// This is given no keys and no game, so whether a `stop` ends one can't depend on a secret.
fn holdouts_at(clients: [ClientId?], requests: [ClientId]) -> List<Size> {
  var players = List<Size>()
  for player, sitting in clients {
    if sitting is some(client) and not requests.has(client) { players.push(player) }
  }

  players
}

// Returns the players whom the game is waiting for: those yet to compare, or else the baker.
fn Kitchen.awaited(self) -> List<Size> {
  tasters = @playing().tasters()
  if tasters.is_empty() { [@playing().baker] } else { tasters }
}

// Goes on without the players who are away, and calls the next baker once the tasting is over. The
// game stands still while everyone is away.
fn Kitchen.move_on(edit self, edit mail: Mail, now: MonotonicTime) {
  spec was = old self
  claim before Game.compare(_, taster, _, words) { was.is_seated(none, taster) and words == "" }
  claim before Game.pass_turn(played) { was.is_seated(none, played.baker) }
  claim @has_moved_on(was, old mail, mail, now)
  claim @seats == was.seats and @has_game() == was.has_game()
  claim if @has_game() { @playing().extends(was.playing()) }

  if @game is none or @is_empty() { return }
  @waiting_since = now
  @compare_for(edit mail, @playing().tasters().filter(taster => @is_away(taster)))
  if not @playing().tasters().is_empty() { return }

  @find_baker()
  @tell_each(edit mail, @prompts())
}

fn Kitchen.prompts(self) -> List<Text> {
  claim result.size == @seats.size
  claim every player, text in result { text == "\n{@prompt(player)}" }

  List.filled_by(@seats.size, player => "\n{@prompt(player)}")
}

// Passes the turn on until it reaches a player who is here.
fn Kitchen.find_baker(edit self) {
  spec was = old self
  spec first = was.playing().baker
  proved require @has_game() and not @is_empty()
  claim @has_game() and self == Kitchen { ..was, game: @game }
  claim @playing().extends(was.playing()) and @playing().diary == was.playing().diary
  claim not @is_away(@playing().baker) and @are_away_between(first, @playing().baker)

  while @is_away(@playing().baker) { @playing().pass_turn() }
}

// Without a missing player's comparisons, the others would have no way to satisfy their memory.
fn Kitchen.compare_for(edit self, edit mail: Mail, tasters: [Size]) {
  spec was = old self
  spec said = was.playing().latest().remarks.size
  proved require @has_game()
  claim @has_game() and self == Kitchen { ..was, game: @game }
  claim @playing().extends(was.playing()) and @playing().baker == was.playing().baker
  claim @playing().latest().remarks.size == said + tasters.size
  claim @has_announced(old mail, mail, sent_words(@names(), @playing().latest().remarks[said..]))

  previous = @playing().diary.size - 1
  for at, taster in tasters {
    invariant @has_game() and self == Kitchen { ..was, game: @game }
    invariant @playing().extends(was.playing()) and @playing().baker == was.playing().baker
    invariant @playing().latest().remarks.size == said + at
    invariant @has_announced(
      old mail,
      mail,
      sent_words(@names(), @playing().latest().remarks[said..]),
    )

    remark = @playing().compare(taster, previous, "") catch _ { panic("no comparison was due") }
    @announce(edit mail, wording.sends_word(@names(), remark))
  }
}

fn Kitchen.prompt(self, player: Size) -> Text { @with_whom_to_ask(@call_to(player)) }

// Adds a line that names the relatives who can be asked, if there are any.
fn Kitchen.with_whom_to_ask(self, call: Str) -> Text {
  relatives = @playing().correspondents()
  if relatives.is_empty() { return call }
  "{call}\n{wording.call_to_ask(@names(), relatives, @playing().diary.size)}"
}

// Tells a player what the game is waiting for.
fn Kitchen.call_to(self, player: Size) -> Text {
  played = @playing()
  if played.owes_comparison(player) { return wording.call_to_compare(played.diary.size) }

  tasters = played.tasters()
  if not tasters.is_empty() { return wording.waiting_for(@names(), tasters) }
  if player == played.baker { return wording.call_to_bake(played.diary.size + 1) }
  wording.whose_turn(@seats[played.baker].name, played.diary.size + 1)
}

// Ends the game, and leaves the kitchen ready for another.
fn Kitchen.finish(edit self, edit mail: Mail, outcome: Outcome) {
  proved require @game is some(played) and played.outcome() == outcome

  // The last page is of this kitchen's game.
  claim @last_page == diary.last_page((old self).playing(), (old self).names())

  // It's left for the keys of those who are away, and for no others.
  claim every key: Text {
    was_away = any seat in old @seats { seat.client is none and seat.key == key }
    @missed_ending()?.page_for(key) == if was_away { @last_page } else { none }
  }

  page = diary.last_page(@playing(), @names())
  @announce(edit mail, wording.ending(outcome, @seats[0].name, page))
  @last_page = page
  @absent_keys = @seats.filter(seat => seat.client is none).map(seat => seat.key)
  @game = none
  @stop_requests.clear()
  @seats.retain(seat => seat.client is not none)
}

fn Kitchen.seat_of(self, client: ClientId) -> Size {
  @seats.find_where(seat => seat.client == client) else panic("the client has no seat here")
}

fn Kitchen.is_away(self, player: Size) -> Bool { @seats[player].client is none }

// Returns the whole family's names: the players', and then the relatives'.
fn Kitchen.names(self) -> List<Text> {
  claim result.size == @seats.size + @relatives.size
  claim every player, seat in @seats { result[player] == seat.name }
  claim result[@seats.size..] == @relatives

  @seats.map(seat => seat.name) + @relatives
}

fn Kitchen.family(self) -> Text { wording.family(@names(), @seats.size) }

fn Kitchen.announce(self, edit mail: Mail, text: Str) {
  claim @has_announced(old mail, mail, [text])

  @tell_each(edit mail, List.filled(@seats.size, copy text))
}

// There's a text for each seat, and it goes to whoever is sitting there.
fn Kitchen.tell_each(self, edit mail: Mail, texts: [Text]) {
  require texts.size == @seats.size

  claim every client: ClientId {
    mail.texts_for(client) == (old mail).texts_for(client) + @share_of(texts, client)
  }

  for player, seat in @seats {
    if seat.client is some(client) { mail.send(client, texts[player]) }
  }
}
