// For tests in other files, which can't build a State.
pub fn empty() -> State { State {} }

test "only the thousand most recently deserted games are kept" {
  var state = State {}, tx = Tx.for_test()
  for number in 0..1002 {
    clients = [state.connect(), state.connect()]
    for at, client in clients {
      expect state.join(edit tx, client, "k{number}", "p{at}") is :seated
    }

    state.act(edit tx, clients[0], :start)

    // The first family stays.
    if number > 0 {
      for client in clients { state.disconnect(edit tx, client) }
    }
  }

  expect state.kitchens.size() == 1001 and state.clients.size() == 2
  expect state.kitchens.has("k0") and not state.kitchens.has("k1") and state.kitchens.has("k2")
}

test "a kitchen without a game goes when its last player does" {
  var state = State {}, tx = Tx.for_test()
  client = state.connect()
  expect state.join(edit tx, client, "novak", "Ann") is :seated
  for _ in 0..2 { state.disconnect(edit tx, client) }
  expect state.kitchens.is_empty() and state.clients.is_empty()
}

test "a game that someone has come back to no longer counts as deserted" {
  var state = State {}, tx = Tx.for_test()
  for number in 0..1002 {
    clients = [state.connect(), state.connect()]
    for at, client in clients {
      expect state.join(edit tx, client, "k{number}", "p{at}") is :seated
    }

    joined = state.take_outbox(clients[1]).text
    state.act(edit tx, clients[0], :start)
    for client in clients { state.disconnect(edit tx, client) }
    if number == 0 {
      returning = state.connect()
      key = joined.words().last() else panic("no key")
      expect state.rejoin(edit tx, returning, "k0", key) is :seated
    }
  }

  expect state.kitchens.has("k0") and not state.kitchens.has("k1") and state.kitchens.has("k2")
}

// Starts a game of three, in which all but the first drop out if they're to be away. Returns the
// first player's client, and the others' keys.
fn State.start_game(
  edit self,
  edit tx: Tx,
  kitchen_name: Str,
  are_away: Bool,
) -> (ClientId, List<Text>) {
  clients = [@connect(), @connect(), @connect()]
  var keys = List<Text>()
  for at, client in clients {
    expect @join(edit tx, client, kitchen_name, "p{at}") is :seated
    if at > 0 {
      keys.push(@take_outbox(client).text.words().last() else panic("no key"))
    }
  }

  @act(edit tx, clients[0], :start)
  for client in clients[1..] {
    if are_away { @disconnect(edit tx, client) } else { @act(edit tx, client, :stop) }
  }

  (clients[0], keys)
}

test "the latest thousand missed endings are kept, beside a thousand deserted games" {
  var state = State {}, tx = Tx.for_test(), keys = List<List<Text>>()
  for number in 0..1001 {
    (host, away) = state.start_game(edit tx, "missed{number}", are_away: true)
    keys.push(away)

    // Neither a game that everyone saw the end of, nor a deserted one, takes a page's place.
    (witness, _) = state.start_game(edit tx, "seen{number}", are_away: false)
    (deserter, _) = state.start_game(edit tx, "left{number}", are_away: true)
    for client in [host, witness] { state.act(edit tx, client, :stop) }
    for client in [host, deserter] { state.disconnect(edit tx, client) }
  }

  finder = state.connect()
  for number, away in keys {
    for key in away {
      if number == 0 {
        expect state.rejoin(edit tx, finder, "missed0", key) fails Refusal.no_such_kitchen
      } else {
        expect state.rejoin(edit tx, finder, "missed{number}", key) is :missed_ending(_)
      }
    }

    expect state.kitchens.has("left{number}") == (number > 0)
  }
}
