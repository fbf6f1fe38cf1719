// Taking a seat in a kitchen, and hearing only what belongs there.
import tasks
import server/scenarios { close, write_bytes }
import /src/main { with_server }
import /src/testing/clients { catch_up, gather, key_in, receive, send }

test "a family meets in its kitchen, and no other kitchen hears them" with scenarios {
  with_server(() => {
    expect receive("Ann").starts_with("THE WAY SHE MADE IT\n")
    joined = send("Ann", "join novak Ann\r\n")
    expect joined == """
      Ann comes in. In the kitchen: Ann (her husband).
      When everyone is here, any of you can type: start
      (only you) If you lose your connection during a game, come back with:
      (only you) rejoin novak {key_in(joined)}

      """
    gather("NOVAK", ["Ben"])
    gather("silva", ["Cy"])
    expect receive("Ann")
      == "Ben comes in. In the kitchen: Ann (her husband), Ben (her daughter).\n"

    expect send("Ben", "say hello\n") == "Ben says: hello\n"
    expect receive("Ann") == "Ben says: hello\n"
    expect receive("Cy") == ""

    close("Ben")
    expect receive("Ann") == "Ben goes home.\n"
    expect write_bytes("Ann", "quit\n", 1s).is_closed()
  })
}

test "whoever joins again goes to the end of the table, ahead of the relatives" with scenarios {
  with_server(() => {
    gather("novak", ["Ann", "Ben", "Cy"])
    _ = send("Ann", "invite Vera\nquit\n")
    close("Ann")
    catch_up(["Ann"])
    family = "Ben (her husband), Cy (her daughter), Ann (her son), Vera (by post)"
    expect send("Ann", "join novak Ann\n").starts_with("Ann comes in. In the kitchen: {family}.\n")

    opening = send("Ann", "start\n")
    expect opening.contains("\nBen baked loaf 1 alone") and opening.ends_with("It's Ben's turn.\n")
  })
}

test "of two who reach for the last seat, one gets it" with scenarios {
  with_server(() => {
    gather("novak", ["A", "B", "C", "D", "E"])
    replies =
      simulate(only: [], () => tasks.map(["F", "G"], name => send(name, "join novak {name}\n")))
    expect replies.count(reply => reply.contains("(her sister)")) == 1
    expect replies.count(reply => reply.contains("all 6 seats in that kitchen are taken")) == 1
  })
}

// Returns every word that could be a key.
fn keys_in(text: Str) -> List<Text> {
  text.words().filter(word => word.size >= 32).map(word => copy word)
}

type Guest = Int where 0 <= it < 5

type Move = join(is_novak: Bool) | rejoin(Guest) | hang_up | say | play(Line)

type Line =
  | start
  | card
  | diary
  | memory
  | skip
  | stop
  | bake
  | compare
  | nonsense
  | invite
  | uninvite
  | ask

type Moves = List<(Guest, Move)> where it.size <= 24

table typed(line: Line) -> Str {
  :bake     => "change honey 10"
  :compare  => "compare 1"
  :nonsense => "change salt 5"
  :invite   => "invite Vera"
  :uninvite => "uninvite Vera"
  :ask      => "ask Vera 1"
  :start    => "start"
  :card     => "card"
  :diary    => "diary"
  :memory   => "memory"
  :skip     => "skip"
  :stop     => "stop"
}

data Place { kitchen: Text, name: Text, key: Text }

// A plain record of five connections: where each of them sits, and the last seat that it joined.
type Guests {
  sitting: [Place?; 5] = [none; 5],
  joined: [Place?; 5] = [none; 5],
  keys: Set<Text> = Set(),
  playing: List<Place> = [],  // the seats in games that are going on
  missed: List<Place> = [],   // the seats that were empty when their games ended
}

fn Guests.note_start_or_end(edit self, kitchen: Text?, reply: Str) {
  if reply.contains("baked loaf 1 alone") {
    @playing.append(@sitting.filter_map(place => place).filter(place => place.kitchen == kitchen))
  } else if reply.contains("To play again") {
    @missed.append(@playing.filter(place => place.kitchen == kitchen and not @sitting.has(place)))
    @playing.retain(place => place.kitchen != kitchen)
  }
}

fn Guests.make(edit self, guest: Guest, move: Move) {
  before = @sitting
  var reply = "", displaced: Int? = none
  match move {
    :join(is_novak) => {
      (kitchen, name) = (if is_novak { "novak" } else { "silva" }, "P{@keys.size}")
      reply = send("{guest}", "join {kitchen} {name}\n")
      if not reply.contains("Sorry") {
        place = Place { kitchen, name, key: key_in(reply) }
        expect before[guest] is none and keys_in(reply) == [place.key] and @keys.add(place.key)
        (@sitting[guest], @joined[guest]) = (place, place)
      }
    }
    :rejoin(owner) => {
      place = @joined[owner] else return
      reply = send("{guest}", "rejoin {place.kitchen} {place.key}\n")
      if before[guest] is none and before.has(place) { expect not reply.contains("Sorry") }
      expect reply.contains("That game is over.") == @missed.has(place)
      if not reply.contains("Sorry") and not @missed.has(place) {
        expect before[guest] is none and reply.contains("{place.name} is back.\n")
        displaced = before.find(place)
        @sitting[guest] = place
      }
    }
    :hang_up => {
      reply = receive("{guest}")  // This connects first, if there's no connection to close.
      close("{guest}")
      @sitting[guest] = none
    }
    :say => reply = send("{guest}", "say hello\n")
    :play(line) => reply = send("{guest}", "{typed(line)}\n")
  }

  if move is not :join(_) { expect keys_in(reply).is_empty() }
  kitchen = (@sitting[guest] else before[guest])?.kitchen
  @note_start_or_end(kitchen, reply)
  for other in 0..5 {
    if other == guest or before[other] is none { continue }
    heard = receive("{other}")
    if other == displaced {
      expect heard == "You've rejoined from somewhere else. Goodbye.\n"
      close("{other}")
      @sitting[other] = none
    } else if before[other]?.kitchen != kitchen
        or reply.contains("Sorry")
        or reply.contains("That game is over.")
        or move is :play(:card | :diary | :memory) {
      expect heard == ""
    } else {
      expect heard != "" and keys_in(heard).is_empty()
      if move is :say {
        expect heard == "{before[guest]?.name else "?"} says: hello\n"
      }
    }
  }
}

test "whatever connections do, each speaks only for its seat, and no key or refusal goes astray" (
  moves: Moves,
) with scenarios {
  with_server(() => {
    var guests = Guests {}
    for guest in 0..4 { guests.make(guest, :join(guest < 2)) }
    guests.make(0, :play(:start))
    for (guest, move) in moves { guests.make(guest, move) }
  })
}
