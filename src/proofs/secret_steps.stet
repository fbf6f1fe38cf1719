// The lemmas behind secrets.stet. Each follows two kitchens, a and b, through one stage of a call,
// and the runs x and y are what comes of it in each.
part of kitchen

proof fn same_table(a: Kitchen, b: Kitchen, viewer: ClientId) {
  require look_alike(a, b, viewer)
  claim a.names() == b.names()
  claim a.player_at(viewer) == b.player_at(viewer)
  claim a.is_empty() == b.is_empty()
  claim every client: ClientId { a.has_client(client) == b.has_client(client) }
  claim if a.has_game() { a.playing().tasters() == b.playing().tasters() }
  claim if a.has_game() { a.playing().correspondents() == b.playing().correspondents() }
  claim if a.has_game() { a.awaited() == b.awaited() }
  claim if a.has_game() {
    every player in 0..a.seats.size { a.prompt(player) == b.prompt(player) }
  }

  claim if a.has_game() and a.prompts() returns _ and b.prompts() returns _ {
    a.prompts() == b.prompts()
  }
}

// The prover applies this wherever both kitchens move on, from a0 and b0 to a and b.
proof fn moving_on(
  a0: Kitchen,
  a0_mail: Mail,
  a: Kitchen,
  a_mail: Mail,
  b0: Kitchen,
  b0_mail: Mail,
  b: Kitchen,
  b_mail: Mail,
  now: MonotonicTime,
  viewer: ClientId,
) {
  about a.has_moved_on(a0, a0_mail, a_mail, now),
    b.has_moved_on(b0, b0_mail, b_mail, now),
    look_alike(a, b, viewer)

  require a.has_moved_on(a0, a0_mail, a_mail, now), b.has_moved_on(b0, b0_mail, b_mail, now)
  require look_alike_but_for_diary(a0, b0, viewer), have_same_diary(a, b)

  claim have_same_diary(a0, b0)
  claim a0.names() == b0.names()
  claim if a0.has_game() {
    a0.playing().latest().remarks == b0.playing().latest().remarks
      and a0.playing().latest().remarks.last() == b0.playing().latest().remarks.last()
  }

  claim look_alike(a, b, viewer)
  claim if a0_mail.texts_for(viewer) == b0_mail.texts_for(viewer) {
    a_mail.texts_for(viewer) == b_mail.texts_for(viewer)
  }

  prove a0.is_empty() == b0.is_empty()
  if a0.has_game() and not a0.is_empty() {
    prove a0.playing().latest().remarks == b0.playing().latest().remarks
    prove a0.playing().latest() == b0.playing().latest()
    prove a.playing().outcome() is none and b.playing().outcome() is none
    prove a.playing().tasters() == b.playing().tasters()
    prove a.playing().baker == b.playing().baker
    prove look_alike(a, b, viewer)
    same_table(a, b, viewer)
  }
}

// An action, up to where the game moves on.
fn carried_out(take kitchen: Kitchen, request: Request, seed: Int) -> Run {
  var mail = Mail()
  if request.action is :change(item, notch) and kitchen.has_game() {
    run = baked(kitchen, kitchen.seat_of(request.client), item, notch)
    return if run.refusal is none { served(run) } else { run }
  }

  kitchen.carry_out(edit mail, request.client, request.action, request.now, seed) catch refusal {
    return Run { kitchen, mail, refusal: "{refusal}" }
  }

  Run { kitchen, mail }
}

spec fn are_halfway(
  a: Kitchen,
  b: Kitchen,
  request: Request,
  seeds: (Int, Int),
  x: Run,
  y: Run,
) -> Bool {
  carried_out(a, request, seeds.0) returns _
    and carried_out(b, request, seeds.1) returns _
    and x == carried_out(a, request, seeds.0)
    and y == carried_out(b, request, seeds.1)
}

spec fn seem_alike_halfway(x: Run, y: Run, viewer: ClientId) -> Bool {
  x.refusal == y.refusal
    and look_alike_but_for_diary(x.kitchen, y.kitchen, viewer)
    and if have_same_diary(x.kitchen, y.kitchen) {
      x.mail.texts_for(viewer) == y.mail.texts_for(viewer)
    }
}

// This also covers any new action that leaves the game alone.
proof fn reading(
  a: Kitchen,
  b: Kitchen,
  viewer: ClientId,
  request: Request,
  seeds: (Int, Int),
  x: Run,
  y: Run,
) {
  require look_alike(a, b, viewer),
    not moves_the_game(request.action),
    request.action is not :stop | :ask(_, _) | :invite(_) | :uninvite(_),
    are_halfway(a, b, request, seeds, x, y)
  claim seem_alike(x, y, viewer)

  same_table(a, b, viewer)
  prove a.player_at(request.client) == b.player_at(request.client)
  prove x.refusal == y.refusal
}

proof fn inviting(
  a: Kitchen,
  b: Kitchen,
  viewer: ClientId,
  request: Request,
  seeds: (Int, Int),
  x: Run,
  y: Run,
) {
  require look_alike(a, b, viewer),
    request.action is :invite(_) | :uninvite(_),
    are_halfway(a, b, request, seeds, x, y)
  claim seem_alike(x, y, viewer)

  same_table(a, b, viewer)
  prove a.player_at(request.client) == b.player_at(request.client)
  prove x.refusal == y.refusal
  prove x.kitchen.seats == a.seats and y.kitchen.seats == b.seats
  prove x.kitchen.relatives == y.kitchen.relatives
  prove look_alike(x.kitchen, y.kitchen, viewer)
  prove if a.player_at(request.client) is some(at) { a.seats[at].name == b.seats[at].name }
  prove if x.refusal is none { x.kitchen.family() == y.kitchen.family() }
}

proof fn starting(
  a: Kitchen,
  b: Kitchen,
  viewer: ClientId,
  request: Request,
  seeds: (Int, Int),
  x: Run,
  y: Run,
) {
  require look_alike(a, b, viewer),
    request.action is :start,
    are_halfway(a, b, request, seeds, x, y)
  claim x.refusal == y.refusal
  claim if a.has_game() or dealt_alike(x.kitchen, y.kitchen, viewer) {
    seem_alike_halfway(x, y, viewer)
  }

  if x.refusal is none and dealt_alike(x.kitchen, y.kitchen, viewer) {
    prove x.kitchen.has_client(viewer) == y.kitchen.has_client(viewer)
    prove x.kitchen.player_at(viewer) == y.kitchen.player_at(viewer)
    prove look_alike_but_for_diary(x.kitchen, y.kitchen, viewer)
    if have_same_diary(x.kitchen, y.kitchen) {
      prove x.kitchen.playing().latest() == y.kitchen.playing().latest()
      prove x.kitchen.seats[0].name == y.kitchen.seats[0].name
      prove x.kitchen.card_page() == y.kitchen.card_page()
      prove if x.kitchen.player_at(viewer) is some(at) {
        x.kitchen.notes(at) == y.kitchen.notes(at)
      }

      prove x.mail.texts_for(viewer) == y.mail.texts_for(viewer)
    }
  }
}

proof fn comparing(
  a: Kitchen,
  b: Kitchen,
  viewer: ClientId,
  request: Request,
  seeds: (Int, Int),
  x: Run,
  y: Run,
) {
  require look_alike(a, b, viewer),
    request.action is :compare(_, _),
    are_halfway(a, b, request, seeds, x, y)
  claim seem_alike_halfway(x, y, viewer)

  same_table(a, b, viewer)
  prove a.player_at(request.client) == b.player_at(request.client)
  prove x.refusal == y.refusal
  if x.refusal is none {
    prove x.kitchen.has_client(viewer) == y.kitchen.has_client(viewer)
    spec said = a.playing().latest().remarks.size
    prove if have_same_diary(x.kitchen, y.kitchen) {
      x.kitchen.playing().latest().remarks[said] == y.kitchen.playing().latest().remarks[said]
    }

    prove if a.player_at(request.client) is some(at) { a.seats[at].name == b.seats[at].name }

    prove x.kitchen.ending == a.ending and y.kitchen.ending == b.ending
    prove look_alike_but_for_diary(x.kitchen, y.kitchen, viewer)
  }
}

proof fn asking(
  a: Kitchen,
  b: Kitchen,
  viewer: ClientId,
  request: Request,
  seeds: (Int, Int),
  x: Run,
  y: Run,
) {
  require look_alike(a, b, viewer),
    request.action is :ask(_, _),
    are_halfway(a, b, request, seeds, x, y)
  claim seem_alike_halfway(x, y, viewer)

  same_table(a, b, viewer)
  prove a.player_at(request.client) == b.player_at(request.client)
  prove x.refusal == y.refusal
  if x.refusal is none {
    prove x.kitchen.has_client(viewer) == y.kitchen.has_client(viewer)
    prove x.kitchen.names() == y.kitchen.names()
    prove if have_same_diary(x.kitchen, y.kitchen) {
      x.kitchen.playing().latest().remarks.last() == y.kitchen.playing().latest().remarks.last()
    }

    prove if a.player_at(request.client) is some(at) { a.seats[at].name == b.seats[at].name }
    prove look_alike_but_for_diary(x.kitchen, y.kitchen, viewer)
  }
}

proof fn skipping(
  a: Kitchen,
  b: Kitchen,
  viewer: ClientId,
  request: Request,
  seeds: (Int, Int),
  x: Run,
  y: Run,
) {
  require look_alike(a, b, viewer), request.action is :skip, are_halfway(a, b, request, seeds, x, y)
  claim seem_alike_halfway(x, y, viewer)

  same_table(a, b, viewer)
  prove a.player_at(request.client) == b.player_at(request.client)
  prove x.refusal == y.refusal
  if x.refusal is none {
    prove x.kitchen.has_client(viewer) == y.kitchen.has_client(viewer)
    spec said = a.playing().latest().remarks.size
    prove if have_same_diary(x.kitchen, y.kitchen) {
      x.kitchen.playing().latest().remarks[said..] == y.kitchen.playing().latest().remarks[said..]
    }

    prove x.kitchen.ending == a.ending and y.kitchen.ending == b.ending
    prove look_alike_but_for_diary(x.kitchen, y.kitchen, viewer)
  }
}

proof fn stopping(
  a: Kitchen,
  b: Kitchen,
  viewer: ClientId,
  request: Request,
  seeds: (Int, Int),
  x: Run,
  y: Run,
) {
  require look_alike(a, b, viewer), request.action is :stop, are_halfway(a, b, request, seeds, x, y)
  claim x.refusal == y.refusal and ends(a, x) == ends(b, y)
  claim ends(a, x) or seem_alike(x, y, viewer)
  claim if a.game == b.game { x.mail.texts_for(viewer) == y.mail.texts_for(viewer) }

  same_table(a, b, viewer)
  prove a.seats.map(seat => seat.client) == b.seats.map(seat => seat.client)
  prove a.player_at(request.client) == b.player_at(request.client)
  prove if a.player_at(request.client) is some(at) { a.seats[at].name == b.seats[at].name }
  prove if a.has_game() { a.seats[0].name == b.seats[0].name }
  prove x.refusal == y.refusal
  prove ends(a, x) == ends(b, y)
  if x.refusal is none and not ends(a, x) {
    prove x.kitchen.seats == a.seats and y.kitchen.seats == b.seats
    prove x.kitchen.stop_requests == y.kitchen.stop_requests
    prove x.kitchen.names() == y.kitchen.names()
    prove look_alike(x.kitchen, y.kitchen, viewer)
    same_table(x.kitchen, y.kitchen, viewer)
    prove x.kitchen.seats.map(seat => seat.client) == y.kitchen.seats.map(seat => seat.client)
    prove x.kitchen.holdouts() == y.kitchen.holdouts()
  }

  prove if not ends(a, x) { x.mail.texts_for(viewer) == y.mail.texts_for(viewer) }
  prove if ends(a, x) and a.game == b.game { x.kitchen.last_page() == y.kitchen.last_page() }
}

proof fn changing(
  a: Kitchen,
  b: Kitchen,
  viewer: ClientId,
  request: Request,
  seeds: (Int, Int),
  x: Run,
  y: Run,
) {
  require look_alike(a, b, viewer),
    request.action is :change(_, _),
    are_halfway(a, b, request, seeds, x, y)
  claim x.refusal == y.refusal
  claim ends(a, x) or ends(b, y) or seem_alike_halfway(x, y, viewer)
  claim if a.game == b.game and ends(a, x) {
    ends(b, y) and x.mail.texts_for(viewer) == y.mail.texts_for(viewer)
  }

  same_table(a, b, viewer)
  prove a.player_at(request.client) == b.player_at(request.client)
  if a.has_game()
      and request.action is :change(item, notch)
      and a.player_at(request.client) is some(baker) {
    baking(a, b, viewer, baker, item, notch)
    spec (x0, y0) = (baked(a, baker, item, notch), baked(b, baker, item, notch))
    if x0.refusal is none {
      serving(x0, y0, viewer)
      prove x == served(x0) and y == served(y0)
    }
  }
}

fn baked(take kitchen: Kitchen, baker: Size, item: Item, notch: Notch) -> Run {
  var mail = Mail()
  kitchen.bake(edit mail, baker, item, notch) catch refusal {
    return Run { kitchen, mail, refusal: "{refusal}" }
  }

  Run { kitchen, mail }
}

proof fn baking(a: Kitchen, b: Kitchen, viewer: ClientId, baker: Size, item: Item, notch: Notch) {
  require look_alike(a, b, viewer), a.has_game()
  require baked(a, baker, item, notch) returns _, baked(b, baker, item, notch) returns _

  spec (x, y) = (baked(a, baker, item, notch), baked(b, baker, item, notch))
  claim x.refusal == y.refusal and x.mail.texts_for(viewer) == y.mail.texts_for(viewer)
  claim x.kitchen.seats == a.seats and y.kitchen.seats == b.seats
  claim x.kitchen.has_game() and y.kitchen.has_game()
  claim if a.game == b.game { x.kitchen.game == y.kitchen.game }
  claim if x.refusal is not none
      or x.kitchen.playing().outcome() is none and y.kitchen.playing().outcome() is none {
    look_alike(x.kitchen, y.kitchen, viewer)
  }

  same_table(a, b, viewer)
  prove x.refusal == y.refusal
  if x.refusal is none {
    prove x.kitchen.seats == a.seats and y.kitchen.seats == b.seats
    prove x.kitchen.playing().dealt() == a.playing().dealt()
      and y.kitchen.playing().dealt() == b.playing().dealt()
    prove x.kitchen.playing().baker == y.kitchen.playing().baker
    prove x.kitchen.playing().latest() == y.kitchen.playing().latest()
    prove x.kitchen.playing().diary == y.kitchen.playing().diary
    prove x.kitchen.player_at(viewer) == y.kitchen.player_at(viewer)
    prove if x.kitchen.player_at(viewer) is some(at) { x.kitchen.taste(at) == y.kitchen.taste(at) }
  }
}

fn served(take run: Run) -> Run {
  run.kitchen.serve(edit run.mail)
  run
}

proof fn serving(x: Run, y: Run, viewer: ClientId) {
  require served(x) returns _, served(y) returns _
  require x.kitchen.has_game(),
    y.kitchen.has_game(),
    x.mail.texts_for(viewer) == y.mail.texts_for(viewer)
  require x.kitchen.names() == y.kitchen.names(),
    x.kitchen.has_client(viewer) == y.kitchen.has_client(viewer)
  claim served(x).kitchen.has_game() == (x.kitchen.playing().outcome() is none)
  claim served(y).kitchen.has_game() == (y.kitchen.playing().outcome() is none)
  claim served(x).refusal == x.refusal and served(y).refusal == y.refusal
  claim if look_alike(x.kitchen, y.kitchen, viewer) {
    served(x).kitchen == x.kitchen and served(y).kitchen == y.kitchen
  }

  claim if look_alike(x.kitchen, y.kitchen, viewer) or x.kitchen.game == y.kitchen.game {
    served(x).mail.texts_for(viewer) == served(y).mail.texts_for(viewer)
  }

  prove x.kitchen.seats[0].name == x.kitchen.names()[0]
    and y.kitchen.seats[0].name == y.kitchen.names()[0]
  prove if x.kitchen.game == y.kitchen.game and not served(x).kitchen.has_game() {
    served(x).kitchen.last_page() == served(y).kitchen.last_page()
  }
}

// Leaving, up to where the game moves on.
fn unseated(take kitchen: Kitchen, client: ClientId, now: MonotonicTime) -> Run {
  var mail = Mail()
  kitchen.give_up_seat(edit mail, client, now)
  Run { kitchen, mail }
}

proof fn unseating(a: Kitchen, b: Kitchen, viewer: ClientId, client: ClientId, now: MonotonicTime) {
  require look_alike(a, b, viewer)
  require unseated(a, client, now) returns _, unseated(b, client, now) returns _

  spec (x, y) = (unseated(a, client, now), unseated(b, client, now))
  claim seem_alike(x, y, viewer)

  prove if a.player_at(client) is some(at) { a.seats[at].name == b.seats[at].name }
  same_table(x.kitchen, y.kitchen, viewer)
}

// These are the stages of a rejoin.
fn seated(take kitchen: Kitchen, client: ClientId, key: Str) -> Run {
  proved require not kitchen.has_client(client)

  var mail = Mail()
  _ = kitchen.take_seat(edit mail, client, key) catch refusal {
    return Run { kitchen, mail, refusal: "{refusal}" }
  }

  Run { kitchen, mail }
}

fn resumed(take run: Run, was_empty: Bool, now: MonotonicTime) -> Run {
  claim result.refusal == (old run).refusal
  claim if was_empty {
    result.kitchen.has_moved_on((old run).kitchen, (old run).mail, result.mail, now)
  } else {
    result == old run
  }

  if was_empty { run.kitchen.move_on(edit run.mail, now) }
  run
}

fn reminded(take run: Run, client: ClientId, was_empty: Bool) -> Run {
  run.kitchen.remind(edit run.mail, client, was_empty)
  run
}

proof fn seating(a: Kitchen, b: Kitchen, viewer: ClientId, client: ClientId, key: Text) {
  require look_alike(a, b, viewer),
    not a.has_client(client),
    not b.has_client(client),
    open_alike(a, b, key, client == viewer)
  require seated(a, client, key) returns _, seated(b, client, key) returns _

  spec (x, y) = (seated(a, client, key), seated(b, client, key))
  claim seem_alike(x, y, viewer)

  prove a.seats.find_where(seat => seat.key == key) == b.seats.find_where(seat => seat.key == key)
  prove x.refusal == y.refusal
  prove look_alike(x.kitchen, y.kitchen, viewer)
  same_table(x.kitchen, y.kitchen, viewer)
  if a.seats.find_where(seat => seat.key == key) is some(at) {
    prove x.kitchen.seats[at].name == y.kitchen.seats[at].name
    prove if a.has_game() { x.kitchen.recap() == y.kitchen.recap() }
    prove if a.has_game() and client == viewer { x.kitchen.notes(at) == y.kitchen.notes(at) }
  }
}

proof fn reminding(x: Run, y: Run, viewer: ClientId, client: ClientId, was_empty: Bool) {
  require seem_alike(x, y, viewer)
  require reminded(x, client, was_empty) returns _, reminded(y, client, was_empty) returns _
  claim seem_alike(reminded(x, client, was_empty), reminded(y, client, was_empty), viewer)

  same_table(x.kitchen, y.kitchen, viewer)
}
