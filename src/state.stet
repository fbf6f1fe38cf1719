// The state that all connections share: the kitchens, and an outbox for each client. A change runs
// on a draft, so if it fails or panics, the state stays as it was and the other players carry on.
import codec
import shared_state { KeyQueue, Queue, SharedState, Table, Tx, Visitor }
import tasks
import ./command { Action }
import ./ending { Ending }
import ./kitchen { Kitchen }
import ./layout
import ./mail { ClientId, Message, Mail }
import ./names
import ./pages

pub const max_outbox_size = 64 << 10  // A client that falls further behind is disconnected.

// Every other kitchen has a connection, so the listener's limit on those limits them too.
const max_deserted_kitchens = 1000

const max_missed_endings = 1000

const mail_arrived = tasks.Notify.new()

pub shared port Shared = SharedState<State>

// What a client has yet to be sent. If `is_last` is set, its connection ends after that.
pub data Outbox { text: Text = "", is_last: Bool = false }

data Client { outbox: Outbox = Outbox {}, kitchen: Text? = none }

// An ending that someone missed. It outlasts its kitchen, whose name is part of a `rejoin` line.
data KeptEnding { kitchen: Text, ending: Ending }

pub type State {
  kitchens: Table<Text, Kitchen> = Table(),
  deserted: KeyQueue<Text> = KeyQueue(),  // kitchens with a game but no players, oldest first
  missed: Queue<KeptEnding> = Queue(),    // oldest first
  clients: Table<ClientId, Client> = Table(),
  connection_count: Int = 0,
}
  // No id is used twice.
  claim every client: ClientId {
    if @clients.has(client) { Int(client) <= @connection_count }
  }

  // A connection has a seat in the kitchen that it entered, and in no other.
  claim every client: ClientId {
    every name: Text {
      (@kitchens.get(name) is some(kitchen) and kitchen.has_client(client))
        == (@clients.get(client)?.kitchen == name)
    }
  }

spec fn State.has_same_kitchens_as(self, other: State, but: Text?) -> Bool {
  every name: Text {
    but == name or identical(@kitchens.get(name), other.kitchens.get(name))
  }
}

// Whether a game in this kitchen left this page for this key.
spec fn State.has_kept(self, kitchen_name: Str, key: Str, page: Text) -> Bool {
  any at in 0..@missed.size() {
    @missed.get(at) is some(kept)
      and kept.kitchen == kitchen_name
      and kept.ending.page_for(key) == page
  }
}

spec fn State.has_missed(self, kitchen_name: Str, key: Str) -> Bool {
  any at in 0..@missed.size() {
    @missed.get(at) is some(kept)
      and kept.kitchen == kitchen_name
      and kept.ending.page_for(key) is not none
  }
}

pub type Refusal = already_seated | not_seated | no_such_kitchen | long_kitchen_name

pub Refusal is Shown {
  fn text(self) -> Text {
    match self {
      :already_seated => "you're already in a kitchen."
      :no_such_kitchen => "there's no such kitchen. Type: join KITCHEN NAME"
      :long_kitchen_name => "that kitchen's name is too long."
      :not_seated => "you're not in a kitchen yet. Type: join KITCHEN NAME"
    }
  }
}

// The answer to a `join` that would throw a game away. The connection keeps it, and hands it back
// with its next `join`. It can't be kept here, since even a `join` that's refused uses it up.
pub type Warning { kitchen: Text, given_at: MonotonicTime }

pub Warning is Shown {
  fn text(self) -> Text {
    """
      an unfinished game was left in that kitchen.
      To go on with it, type: rejoin KITCHEN KEY
      Joining again throws it away.
      """
  }
}

pub type Joining = seated | warned(Warning)
pub type Rejoining = seated | missed_ending(last_page: Text)

fn State.visit_tables(edit self, edit visitor: Visitor) {
  @kitchens.visit(edit visitor)
  @deserted.visit(edit visitor)
  @missed.visit(edit visitor)
  @clients.visit(edit visitor)
}

pub fn new() -> SharedState<State> { shared_state.new(State {}, State.visit_tables) }

pub fn State.connect(edit self) -> ClientId {
  claim not (old self).clients.has(result)
  claim @clients.get(result) is some(new) and new.kitchen is none and new.outbox.text == ""

  @connection_count += 1
  client = ClientId(@connection_count)
  @clients.put(client, Client {})
  client
}

// This is safe to repeat, as a cleanup has to be.
pub fn State.disconnect(edit self, edit tx: Tx, client: ClientId) {
  claim before Kitchen.leave(_, _, leaver, _) { leaver == client }
  claim before State.deliver(_, _, mail) {
    any Kitchen.leave(_, written, _, _) returned _ { mail == written }
  }

  kitchen_name = @clients.get(client)?.kitchen
  @clients.remove(client)
  name = kitchen_name else return

  var mail = Mail()
  @kitchens.at_to_edit(name).leave(edit mail, client, Clock.monotonic())
  if @kitchens.at(name).is_empty() { @desert(name) }
  @deliver(edit tx, mail)
}

// Keeps an empty kitchen only if it has a game to come back to.
fn State.desert(edit self, name: Str) {
  if not @kitchens.at(name).has_game() { return @close(name) }
  @deserted.push_back(name)
  if @deserted.size() > max_deserted_kitchens and @deserted.pop_front() is some(oldest) {
    @close(oldest)
  }
}

// allow(slow-guard): The check looks at six seats at most.
fn State.close(edit self, name: Str) {
  require @kitchens.at(name).is_empty()

  @kitchens.remove(name)
}

pub fn State.join(
  edit self,
  edit tx: Tx,
  client: ClientId,
  kitchen_name: Str,
  name: Str,
  warned: Warning? = none,
) -> Joining {
  claim before Kitchen.join(_, _, joiner, named, _) { joiner == client and named == name }
  claim (old self).has_same_kitchens_as(self, but: kitchen_name)

  // A game is only thrown away after a warning about this kitchen, when it was already abandoned.
  claim if (old self).kitchens.get(kitchen_name) is some(left) and left.has_game() {
    if succeeds and result is :seated {
      warned is some(given) and given.kitchen == kitchen_name and left.is_abandoned(given.given_at)
    } else {
      identical(@kitchens.get(kitchen_name), some(left))
    }
  }

  // The key is random, and too long to guess.
  claim before Kitchen.join(_, _, _, _, key) {
    any Random.bytes(count) returned drawn { count >= 16 and key == codec.hex(drawn) }
  }

  // The others are only sent what the kitchen wrote, which has no key in it.
  claim before State.deliver(_, _, mail) {
    any Kitchen.join(_, written, _, _, _) returned _ {
      every other: ClientId {
        other == client or mail.texts_for(other) == written.texts_for(other)
      }
    }
  }

  if @clients.at(client).kitchen is not none { fail Refusal.already_seated }
  key = new_key()
  if not names.fits_rejoin_line(kitchen_name, key) { fail Refusal.long_kitchen_name }

  now = Clock.monotonic()
  if @warning_due(kitchen_name, warned, now) is some(warning) { return :warned(warning) }
  @clear_if_abandoned(kitchen_name, now)
  @seat_newcomer(edit tx, client, kitchen_name, name, key)
  :seated
}

fn new_key() -> Text { codec.hex(Random.bytes(16)) }

fn State.has_abandoned_game(self, name: Str, at: MonotonicTime) -> Bool {
  @kitchens.get(name) is some(left) and left.has_game() and left.is_abandoned(at)
}

// An earlier warning doesn't count if anyone has been in the kitchen since it was given.
fn State.warning_due(self, name: Str, earlier: Warning?, now: MonotonicTime) -> Warning? {
  if not @has_abandoned_game(name, now) { return none }
  is_warned =
    earlier is some(given) and given.kitchen == name and @has_abandoned_game(name, given.given_at)
  if is_warned { none } else { Warning { kitchen: name, given_at: now } }
}

fn State.clear_if_abandoned(edit self, name: Str, now: MonotonicTime) {
  if @has_abandoned_game(name, now) { @kitchens.put(name, Kitchen()) }
}

fn State.seat_newcomer(
  edit self,
  edit tx: Tx,
  client: ClientId,
  kitchen_name: Str,
  name: Str,
  key: Str,
) {
  proved require @clients.get(client) is some(newcomer) and newcomer.kitchen is none

  var mail = Mail()
  @kitchens.get_or_insert(kitchen_name, Kitchen()).join(edit mail, client, name, key)
  mail.send(client, pages.private_way_back(kitchen_name, key))
  @clients.at_to_edit(client).kitchen = kitchen_name
  @deserted.remove(kitchen_name)
  @deliver(edit tx, mail)
}

pub fn State.rejoin(
  edit self,
  edit tx: Tx,
  client: ClientId,
  kitchen_name: Str,
  key: Str,
) -> Rejoining {
  claim before Kitchen.rejoin(_, _, joiner, tried, _) { joiner == client and tried == key }
  claim (old self).has_same_kitchens_as(self, but: kitchen_name)
  claim before State.deliver(_, _, mail) {
    any Kitchen.rejoin(_, written, _, _, _) returned _ { mail == written }
  }

  // A kept page is always shown to its keys, and only to them, and it changes nothing.
  spec was = old self
  claim if was.has_missed(kitchen_name, key) {
    succeeds
      and result is :missed_ending(page)
      and was.has_kept(kitchen_name, key, page)
      and identical(self, was)
  } else {
    fails or result is :seated
  }

  if @missed_page(kitchen_name, key) is some(page) { return :missed_ending(page) }
  if @clients.at(client).kitchen is not none { fail Refusal.already_seated }
  edit joined = @kitchens.get_to_edit(kitchen_name) else fail Refusal.no_such_kitchen

  var mail = Mail()
  if joined.rejoin(edit mail, client, key, Clock.monotonic()) is some(displaced) {
    @clients.at_to_edit(displaced).dismiss()
    tx.wake_all(mail_for(displaced))
  }

  @clients.at_to_edit(client).kitchen = kitchen_name
  @deserted.remove(kitchen_name)
  @deliver(edit tx, mail)
  :seated
}

fn State.missed_page(self, kitchen_name: Str, key: Str) -> Text? {
  for at in 0..@missed.size() {
    if @missed.get(at) is some(kept)
        and kept.kitchen == kitchen_name
        and kept.ending.page_for(key) is some(page) {
      return page
    }
  }

  none
}

// Ends the connection of a client whose seat has gone to a newer one.
fn Client.dismiss(edit self) {
  @kitchen = none
  @outbox.add("You've rejoined from somewhere else. Goodbye.\n")
  @outbox.is_last = true
}

pub fn State.act(edit self, edit tx: Tx, client: ClientId, action: Action) {
  claim before Kitchen.act(kitchen, _, actor, asked, _, _) {
    actor == client and asked == action and kitchen.has_client(client)
  }

  // The kitchen is given the real time, which decides whether a skip is fair.
  claim before Kitchen.act(_, _, _, _, now, _) { Clock.monotonic returned now }

  // The seed is random, since guessing it would give away the whole deal.
  claim before Kitchen.act(_, _, _, _, _, seed) { Random.below(Int.max_value()) returned seed }

  claim (old self).has_same_kitchens_as(self, but: (old self).clients.get(client)?.kitchen)
  claim before State.deliver(_, _, mail) {
    any Kitchen.act(_, written, _, _, _, _) returned _ { mail == written }
  }

  // An ending is only kept as its game ends, and under its own kitchen's name.
  claim before State.keep(state, kept_as, ending) {
    (old self).kitchens.get(kept_as)?.has_game() == true
      and state.kitchens.get(kept_as) is some(after)
      and not after.has_game()
      and after.ending == ending
      and ending.was_missed()
  }

  name = @clients.at(client).kitchen else fail Refusal.not_seated

  var mail = Mail()
  seed = Random.below(Int.max_value())
  @kitchens.at_to_edit(name).act(edit mail, client, action, Clock.monotonic(), seed)
  if mail.held is some(ending) { @keep(name, ending) }
  @deliver(edit tx, mail)
}

fn State.keep(edit self, kitchen_name: Str, take ending: Ending) {
  @missed.push_back(KeptEnding { kitchen: kitchen_name, ending })
  if @missed.size() > max_missed_endings { @missed.pop_front() }
}

fn State.deliver(edit self, edit tx: Tx, mail: Mail) {
  claim before State.post(_, _, message) { mail.messages.has(message) }

  for message in mail.messages { @post(edit tx, message) }
}

fn State.post(edit self, edit tx: Tx, message: Message) {
  claim every other: ClientId {
    other == message.to or @clients.get(other) == (old self).clients.get(other)
  }

  @clients.at_to_edit(message.to).outbox.add(layout.for_screen(message.text))
  tx.wake_all(mail_for(message.to))
}

fn Outbox.add(edit self, text: Str) {
  if @is_last { return }
  @is_last = @text.size + text.size > max_outbox_size
  @text.add(if @is_last { "You fell too far behind, and have been disconnected.\n" } else { text })
}

pub fn mail_for(client: ClientId) -> tasks.Notify { mail_arrived.derive(Int(client)) }

pub fn State.has_mail(self, client: ClientId) -> Bool { @clients.at(client).outbox.text != "" }

pub fn State.take_outbox(edit self, client: ClientId) -> Outbox {
  claim result == (old self).clients.at(client).outbox

  replace(edit @clients.at_to_edit(client).outbox, Outbox {})
}
