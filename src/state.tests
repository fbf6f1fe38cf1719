import unicode
import ./command
import ./testing/characters { every_character }

test "only the thousand most recently deserted games are kept" {
  var state = State {}, tx = Tx.for_test()
  for number in 0..1002 {
    clients = [state.connect(), state.connect()]
    for at, client in clients { state.join(edit tx, client, "k{number}", "p{at}") }
    state.act(edit tx, clients[0], :start)

    // The first family stays.
    if number > 0 {
      for client in clients { state.disconnect(edit tx, client) }
    }
  }

  expect state.kitchens.size() == 1001 and state.clients.size() == 2
  expect state.kitchens.has("k0") and not state.kitchens.has("k1") and state.kitchens.has("k2")
}

test "a kitchen without a game goes when its last player does" {
  var state = State {}, tx = Tx.for_test()
  client = state.connect()
  state.join(edit tx, client, "novak", "Ann")
  for _ in 0..2 { state.disconnect(edit tx, client) }
  expect state.kitchens.is_empty() and state.clients.is_empty()
}

test "a game that someone has come back to no longer counts as deserted" {
  var state = State {}, tx = Tx.for_test()
  for number in 0..1002 {
    clients = [state.connect(), state.connect()]
    for at, client in clients { state.join(edit tx, client, "k{number}", "p{at}") }
    joined = state.take_outbox(clients[1]).text
    state.act(edit tx, clients[0], :start)
    for client in clients { state.disconnect(edit tx, client) }
    if number == 0 {
      returning = state.connect()
      _ = state.rejoin(edit tx, returning, "k0", joined.words().last() else panic("no key"))
    }
  }

  expect state.kitchens.has("k0") and not state.kitchens.has("k1") and state.kitchens.has("k2")
}

// Starts a game of three, in which all but the first drop out if they're to be away. Returns the
// first player's client, and the others' keys.
fn State.start_game(
  edit self,
  edit tx: Tx,
  kitchen_name: Str,
  are_away: Bool,
) -> (ClientId, List<Text>) {
  clients = [@connect(), @connect(), @connect()]
  var keys = List<Text>()
  for at, client in clients {
    @join(edit tx, client, kitchen_name, "p{at}")
    if at > 0 {
      keys.push(@take_outbox(client).text.words().last() else panic("no key"))
    }
  }

  @act(edit tx, clients[0], :start)
  for client in clients[1..] {
    if are_away { @disconnect(edit tx, client) } else { @act(edit tx, client, :stop) }
  }

  (clients[0], keys)
}

test "the latest thousand missed endings are kept, beside a thousand deserted games" {
  var state = State {}, tx = Tx.for_test(), keys = List<List<Text>>()
  for number in 0..1001 {
    (host, away) = state.start_game(edit tx, "missed{number}", are_away: true)
    keys.push(away)

    // Neither a game that everyone saw the end of, nor a deserted one, takes a page's place.
    (witness, _) = state.start_game(edit tx, "seen{number}", are_away: false)
    (deserter, _) = state.start_game(edit tx, "left{number}", are_away: true)
    for client in [host, witness] { state.act(edit tx, client, :stop) }
    for client in [host, deserter] { state.disconnect(edit tx, client) }
  }

  finder = state.connect()
  for number, away in keys {
    for key in away {
      page = state.rejoin(edit tx, finder, "missed{number}", key) catch :no_such_kitchen { none }
      expect (page is none) == (number == 0)
    }

    expect state.kitchens.has("left{number}") == (number > 0)
  }
}

// Whether a player gets a seat in a kitchen of this name. If so, the last row that they're sent has
// to fit the screen, and get that seat back by itself.
fn can_meet_in(typed: Str) -> Bool {
  joining = command.parse("join {typed} Ann") catch _ { return false }
  some(:join(kitchen_name, name)) = joining else return false

  var server = State {}, tx = Tx.for_test()
  (laptop, phone) = (server.connect(), server.connect())
  server.join(edit tx, laptop, kitchen_name, name) catch _ { return false }
  row = server.take_outbox(laptop).text.lines().last() else panic("nothing was sent")
  expect row.starts_with("(only you) rejoin ") and unicode.display_width(row) <= 79

  some(:rejoin(pasted, key)) =
    command.parse(row.trim_prefix("(only you) ")) else panic("no command")
  expect server.rejoin(edit tx, phone, pasted, key) is none
  expect server.take_outbox(phone).text == "Ann is back.\n"
  true
}

test "whatever character fills a kitchen's name, its rejoin line can be pasted" {
  for c in every_character() { _ = can_meet_in("{c}".repeat(12)) }
}

test "whatever mark follows each letter of a kitchen's name, its rejoin line can be pasted" {
  for c in every_character() {
    if unicode.category(c).label.starts_with("M") or c is '\u{200c}' | '\u{200d}' {
      expect can_meet_in("X{c}".repeat(12)) == (unicode.char_width(c) < 2)
      for letter in ["ᾈ", "İ", "家"] { _ = can_meet_in("{letter}{c}".repeat(12)) }
    }
  }
}

// The columns are those that it takes on the rejoin line.
table Piece  | text: Str | columns: Int {
  plain      | "X"       | 1
  wide       | "家"      | 2
  sharp_s    | "ß"       | 2
  ligature   | "ﬃ"       | 3
  greek      | "ᾈ"       | 2
  vowel_sign | "\u{941}" | 0
}

test "a kitchen's name is accepted exactly when its rejoin line has room for it" (
  others: [Piece; 4],
) {
  pieces = List.filled(each(1..=8), Piece.ligature) + others[..]
  room = 79 - "(only you) rejoin  ".size - 32
  expect can_meet_in(pieces.map(piece => piece.text).join(""))
    == (pieces.sum(piece => piece.columns) <= room)
}
