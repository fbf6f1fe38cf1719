// Proves that a kitchen keeps its secrets, in whatever words they might be given away. Take two
// kitchens that look alike to one connection, the viewer. They may differ in her smudged amounts,
// in everyone else's memories, including the relatives', and in every key. Whatever anyone then
// does in both, the viewer is told the same, and the kitchens still look alike.
//
// Comparisons and letters are meant to say something of a memory. So that holds as long as the two
// diaries come out the same, and the claims of `Game` and `Kitchen.act` say what can go in a diary.
//
// The server never runs this code. secret_steps.stet has the lemmas.
part of kitchen

// This lists all that a viewer may know.
spec fn look_alike(a: Kitchen, b: Kitchen, viewer: ClientId) -> Bool {
  look_alike_but_for_diary(a, b, viewer) and have_same_diary(a, b)
}

spec fn look_alike_but_for_diary(a: Kitchen, b: Kitchen, viewer: ClientId) -> Bool {
  a.seats.size == b.seats.size
    and (every at in 0..a.seats.size {
      a.seats[at].name == b.seats[at].name and a.seats[at].client == b.seats[at].client
    })
    and a.relatives == b.relatives
    and a.waiting_since == b.waiting_since
    and a.stop_requests == b.stop_requests
    and a.last_left_at == b.last_left_at
    and a.last_page() == b.last_page()
    and a.has_game() == b.has_game()
    and if a.game is some(one) and b.game is some(other) {
      one.card() == other.card()
        and one.baker == other.baker
        and one.latest().remarks.size == other.latest().remarks.size
        and one.outcome() is none
        and other.outcome() is none
        and every at in 0..a.seats.size {
          if a.seats[at].client == viewer { one.memory_of(at) == other.memory_of(at) }
        }
    }
}

spec fn have_same_diary(a: Kitchen, b: Kitchen) -> Bool {
  if a.game is some(one) and b.game is some(other) { one.diary == other.diary }
}

// All that comes of one call of a kitchen.
data Run { kitchen: Kitchen, mail: Mail, refusal: Text? = none }

spec fn seem_alike(x: Run, y: Run, viewer: ClientId) -> Bool {
  x.refusal == y.refusal
    and look_alike(x.kitchen, y.kitchen, viewer)
    and x.mail.texts_for(viewer) == y.mail.texts_for(viewer)
}

pub data Request { client: ClientId, action: Action, now: MonotonicTime }

// The seeds differ, so a `start` may deal a different game in each kitchen.
pub proof fn acting_keeps_secrets(
  a: Kitchen,
  b: Kitchen,
  viewer: ClientId,
  request: Request,
  seeds: (Int, Int),
) {
  require look_alike(a, b, viewer)
  require acted(a, request, seeds.0) returns _, acted(b, request, seeds.1) returns _

  spec (x, y) = (acted(a, request, seeds.0), acted(b, request, seeds.1))

  // A refusal gives nothing away, even of a change that would have won.
  claim x.refusal == y.refusal

  // Nor does anything else, until a game ends.
  claim if have_same_diary(x.kitchen, y.kitchen)
      and (a.has_game() or dealt_alike(x.kitchen, y.kitchen, viewer))
      and not ends(a, x)
      and not ends(b, y) {
    seem_alike(x, y, viewer)
  }

  // Whether a `stop` ends the game doesn't depend on anything that's hidden.
  claim if request.action is :stop { ends(a, x) == ends(b, y) }

  // The ending shows her recipe and the memories, but not the keys.
  claim if a.game == b.game and ends(a, x) { x.mail.texts_for(viewer) == y.mail.texts_for(viewer) }

  spec (x0, y0) = (carried_out(a, request, seeds.0), carried_out(b, request, seeds.1))
  match request.action {
    :start => starting(a, b, viewer, request, seeds, x0, y0)
    :change(_, _) => changing(a, b, viewer, request, seeds, x0, y0)
    :compare(_, _) => comparing(a, b, viewer, request, seeds, x0, y0)
    :ask(_, _) => asking(a, b, viewer, request, seeds, x0, y0)
    :invite(_) | :uninvite(_) => inviting(a, b, viewer, request, seeds, x0, y0)
    :skip => skipping(a, b, viewer, request, seeds, x0, y0)
    :stop => stopping(a, b, viewer, request, seeds, x0, y0)
    else => reading(a, b, viewer, request, seeds, x0, y0)
  }
}

// Whether two new games have the same card, and the same memory for the viewer.
spec fn dealt_alike(a: Kitchen, b: Kitchen, viewer: ClientId) -> Bool {
  if a.game is some(one) and b.game is some(other) {
    one.card() == other.card() and every at in 0..min(a.seats.size, b.seats.size) {
      if a.seats[at].client == viewer { one.memory_of(at) == other.memory_of(at) }
    }
  }
}

spec fn ends(before: Kitchen, run: Run) -> Bool { before.has_game() and not run.kitchen.has_game() }

// The newcomer gets a different key in each kitchen.
pub proof fn joining_keeps_secrets(
  a: Kitchen,
  b: Kitchen,
  viewer: ClientId,
  client: ClientId,
  name: Text,
  keys: (Text, Text),
) {
  require look_alike(a, b, viewer), not a.has_client(client), not b.has_client(client)
  claim if joined(a, client, name, keys.0) returns x and joined(b, client, name, keys.1) returns y {
    seem_alike(x, y, viewer)
  }

  same_table(a, b, viewer)
}

pub proof fn leaving_keeps_secrets(
  a: Kitchen,
  b: Kitchen,
  viewer: ClientId,
  client: ClientId,
  now: MonotonicTime,
) {
  require look_alike(a, b, viewer)
  require left(a, client, now) returns _, left(b, client, now) returns _

  spec (x, y) = (left(a, client, now), left(b, client, now))
  claim if have_same_diary(x.kitchen, y.kitchen) { seem_alike(x, y, viewer) }
  same_table(a, b, viewer)
  prove a.player_at(client) == b.player_at(client)
  if have_same_diary(x.kitchen, y.kitchen) {
    unseating(a, b, viewer, client, now)
    prove look_alike(x.kitchen, y.kitchen, viewer)
  }
}

pub proof fn rejoining_keeps_secrets(
  a: Kitchen,
  b: Kitchen,
  viewer: ClientId,
  client: ClientId,
  key: Text,
  now: MonotonicTime,
) {
  require look_alike(a, b, viewer),
    not a.has_client(client),
    not b.has_client(client),
    open_alike(a, b, key, client == viewer)
  require rejoined(a, client, key, now) returns _, rejoined(b, client, key, now) returns _

  spec (x, y) = (rejoined(a, client, key, now), rejoined(b, client, key, now))
  claim x.refusal == y.refusal
  claim if have_same_diary(x.kitchen, y.kitchen) { seem_alike(x, y, viewer) }

  same_table(a, b, viewer)
  seating(a, b, viewer, client, key)
  if seated(a, client, key).refusal is none and have_same_diary(x.kitchen, y.kitchen) {
    spec x1 = resumed(seated(a, client, key), a.is_empty(), now)
    spec y1 = resumed(seated(b, client, key), b.is_empty(), now)
    prove look_alike(x1.kitchen, y1.kitchen, viewer)
    reminding(x1, y1, viewer, client, a.is_empty())
  }
}

// Whether a key opens the same seat in both kitchens, or none in either. A viewer who has the key
// may know that seat's memory.
spec fn open_alike(a: Kitchen, b: Kitchen, key: Text, is_viewer: Bool) -> Bool {
  a.seats.size == b.seats.size and every at in 0..a.seats.size {
    (a.seats[at].key == key) == (b.seats[at].key == key)
      and if is_viewer
          and a.seats[at].key == key
          and a.game is some(one)
          and b.game is some(other) {
            one.memory_of(at) == other.memory_of(at)
          }
  }
}

// These four call the methods that the server calls, each on a copy of the kitchen.
fn acted(take kitchen: Kitchen, request: Request, seed: Int) -> Run {
  claim carried_out(old kitchen, request, seed) returns _
  claim if carried_out(old kitchen, request, seed) returns first {
    result.refusal == first.refusal
      and if first.refusal is none and moves_the_game(request.action) {
        result.kitchen.has_moved_on(first.kitchen, first.mail, result.mail, request.now)
      } else {
        result == first
      }
  }

  _ = carried_out(kitchen, request, seed)  // This names the halfway point, for the claims above.
  var mail = Mail()
  kitchen.act(edit mail, request.client, request.action, request.now, seed) catch refusal {
    return Run { kitchen, mail, refusal: "{refusal}" }
  }

  Run { kitchen, mail }
}

fn joined(take kitchen: Kitchen, client: ClientId, name: Str, key: Str) -> Run {
  proved require not kitchen.has_client(client)

  var mail = Mail()
  kitchen.join(edit mail, client, name, key) catch refusal {
    return Run { kitchen, mail, refusal: "{refusal}" }
  }

  Run { kitchen, mail }
}

fn left(take kitchen: Kitchen, client: ClientId, now: MonotonicTime) -> Run {
  spec was = old kitchen
  claim unseated(was, client, now) returns _
  claim if unseated(was, client, now) returns first and was.player_at(client) is some(player) {
    if was.has_game() and was.awaited().has(player) {
      result.kitchen.has_moved_on(first.kitchen, first.mail, result.mail, now)
    } else {
      result.mail == first.mail
    }
  }

  _ = unseated(kitchen, client, now)  // This names the halfway point, for the claims above.
  var mail = Mail()
  kitchen.leave(edit mail, client, now)
  Run { kitchen, mail }
}

fn rejoined(take kitchen: Kitchen, client: ClientId, key: Str, now: MonotonicTime) -> Run {
  proved require not kitchen.has_client(client)
  spec was = old kitchen
  claim seated(was, client, key) returns _
  claim if seated(was, client, key) returns first {
    if first.refusal is not none {
      result == first
    } else {
      resumed(first, was.is_empty(), now) returns _
        and reminded(resumed(first, was.is_empty(), now), client, was.is_empty()) returns _
        and result == reminded(resumed(first, was.is_empty(), now), client, was.is_empty())
    }
  }

  // This names the points along the way, for the claims above.
  first = seated(kitchen, client, key)
  if first.refusal is none {
    _ = reminded(resumed(first, kitchen.is_empty(), now), client, kitchen.is_empty())
  }

  var mail = Mail()
  _ = kitchen.rejoin(edit mail, client, key, now) catch refusal {
    return Run { kitchen, mail, refusal: "{refusal}" }
  }

  Run { kitchen, mail }
}
