test "only the thousand most recently deserted games are kept" {
  var state = State {}, tx = Tx.for_test()
  for number in 0..1002 {
    clients = [state.connect(), state.connect()]
    for at, client in clients { state.join(edit tx, client, "k{number}", "p{at}") }
    state.act(edit tx, clients[0], :start)

    // The first family stays.
    if number > 0 {
      for client in clients { state.disconnect(edit tx, client) }
    }
  }

  expect state.kitchens.size() == 1001 and state.clients.size() == 2
  expect state.kitchens.has("k0") and not state.kitchens.has("k1") and state.kitchens.has("k2")
}

test "a kitchen without a game goes when its last player does" {
  var state = State {}, tx = Tx.for_test()
  client = state.connect()
  state.join(edit tx, client, "novak", "Ann")
  for _ in 0..2 { state.disconnect(edit tx, client) }
  expect state.kitchens.is_empty() and state.clients.is_empty()
}

test "a game that someone has come back to no longer counts as deserted" {
  var state = State {}, tx = Tx.for_test()
  for number in 0..1002 {
    clients = [state.connect(), state.connect()]
    for at, client in clients { state.join(edit tx, client, "k{number}", "p{at}") }
    joined = state.take_outbox(clients[1]).text
    state.act(edit tx, clients[0], :start)
    for client in clients { state.disconnect(edit tx, client) }
    if number == 0 {
      returning = state.connect()
      state.rejoin(edit tx, returning, "k0", joined.words().last() else panic("no key"))
    }
  }

  expect state.kitchens.has("k0") and not state.kitchens.has("k1") and state.kitchens.has("k2")
}
