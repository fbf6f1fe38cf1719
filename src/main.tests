// These tests run the real main on a simulated network and clock.
import tasks
import unicode
import server/scenarios { checkpoint, close, send_sigterm, wait, write_bytes }
import ./testing/clients {
  bake_a_loaf, catch_up, gather, key_in, receive, send, send_raw, start_game,
}

pub fn with_server(scenario: fn()) {
  scenarios.run(main, settings: ["--listen", "127.0.0.1:8090"], scenario)
}

test "a family meets in its kitchen, and no other kitchen hears them" with scenarios {
  with_server(() => {
    expect receive("Ann").starts_with("THE WAY SHE MADE IT\n")
    joined = send("Ann", "join novak Ann\r\n")
    expect joined == """
      Ann comes in. In the kitchen: Ann (her husband).
      When everyone is here, any of you can type: start
      (only you) If you lose your connection during a game, come back with:
      (only you) rejoin novak {key_in(joined)}

      """
    gather("NOVAK", ["Ben"])
    gather("silva", ["Cy"])
    expect receive("Ann")
      == "Ben comes in. In the kitchen: Ann (her husband), Ben (her daughter).\n"

    expect send("Ben", "say hello\n") == "Ben says: hello\n"
    expect receive("Ann") == "Ben says: hello\n"
    expect receive("Cy") == ""

    close("Ben")
    expect receive("Ann") == "Ben goes home.\n"
    expect write_bytes("Ann", "quit\n", 1s).is_closed()
  })
}

test "anyone may read the help and the tips" with scenarios {
  with_server(() => {
    expect send("Ann", "help\n").contains("\nchange ITEM AMOUNT  on your turn")
    expect ["invite NAME", "uninvite NAME", "ask NAME N"].all(
      form => send("Ann", "help\n").contains("\n{form}  ")
    )
    expect send("Ann", "help\n").contains("it also keeps score\n")
    expect send("Ann", "tips\n").contains("\n  rising    sourer, airier, taller\n")
  })
}

test "a mistake gets an explanation, and the player can carry on" with scenarios {
  with_server(() => {
    gather("novak", ["Ann"])
    expect send("other", "say hi\n").contains("Sorry, you're not in a kitchen yet.")
    expect send("other", "join novak ANN\n").contains("already has that name")
    expect send("Ann", "join silva Ann\n") == "Sorry, you're already in a kitchen.\n"
    expect send("Ann", "\ndance\n") == "Sorry, I don't know that command. Type: help\n"
    expect send("Ann", "x".repeat(5000) + "\nsay hi\n")
      == "Sorry, that line is too long.\nAnn says: hi\n"
  })
}

test "nobody can sit down as a second Ann, or with no name to be seen" with scenarios {
  with_server(() => {
    gather("novak", ["Ann"])
    name = each("Ann\u{34f}", "\u{1d5a0}nn", "\u{3164}", "\u{301}")
    expect send("Eve", "join novak {name}\n").contains("Sorry, ")
    expect receive("Ann") == ""
  })
}

test "a name with many marks, a non-joiner or its own digits suits a player, relative or kitchen"
    with scenarios {
  name = each("लक्ष्मीनारायण", "வெங்கடேஸ்வரன்", "राम२", "علی\u{200c}رضا", "कि".repeat(12))
  with_server(() => {
    catch_up(["laptop", "phone"])
    joined = send_raw("laptop", "join {name} {name}\n")
    expect joined.starts_with("{name} comes in.")
    line = joined.lines().last()?.strip_prefix("(only you) ") else panic("no whole rejoin line")
    expect send("phone", "{line}\n") == "{name} is back.\n"

    gather("novak", ["Ann"])
    expect send("Ann", "invite {name}\nstart\n").contains("\n{name} writes: Loaf 1 is ")
  })
}

test "a non-joiner or a full-width digit doesn't make a taken name new" with scenarios {
  (seated, typed) = each(("علی\u{200c}رضا", "علیرضا"), ("Ann2", "Ann２"))
  with_server(() => {
    gather("novak", [seated])
    catch_up(["Eve"])
    expect send("Eve", "join novak {typed}\n")
      == "Sorry, someone in that kitchen already has that name.\n"
  })
}

test "talk that lacks its `say` doesn't start the game without the rest" with scenarios {
  with_server(() => {
    gather("novak", ["Ann", "Ben"])
    expect send("Ann", "start when Cy gets here\n").starts_with("Sorry, ")
    expect send("Cy", "join novak Cy\n").contains("Cy comes in.")
  })
}

test "two who start at once get one game, and a memory each" with scenarios {
  with_server(() => {
    gather("novak", ["Ann"])
    expect send("Ann", "start\n").contains("it takes at least 2")
    expect send("Ann", "card\n").contains("the baking hasn't begun")
    gather("novak", ["Ben"])

    replies = simulate(only: [], () => tasks.map(["Ann", "Ben"], name => send(name, "start\n")))
    expect replies.count(reply => reply.contains("in the middle of a game")) == 1
    expect replies.all(reply => reply.count("(only you) You remember") == 1)

    card = send("Ann", "card\n")
    expect card.replace("Your turn. Type: change ITEM AMOUNT", "It's Ann's turn.")
      == send("Ben", "card\n")
    expect send("Ann", "memory\n") != send("Ben", "memory\n")
    expect receive("Ann") == ""
    expect send("Cy", "join novak Cy\n").contains("a game is going on in that kitchen")
  })
}

test "two who bake at once use up one turn" with scenarios {
  with_server(() => {
    start_game()
    replies = simulate(only: [], () => tasks.map(["Ann", "Ben"], name => send(name, bake_a_loaf)))
    expect replies.all(reply => reply.count("Ann changes the honey") == 1)
    expect not send("Ann", "diary\n").contains("Loaf 3")
    expect send("Ben", bake_a_loaf).contains("Sorry, everyone has to compare this loaf")
  })
}

test "a silent baker can be skipped after two minutes, and only once" with scenarios {
  with_server(() => {
    start_game()
    wait(110s, jumps: 2)
    expect send("Ben", "skip\n").starts_with("Sorry, give them another ")
    wait(10s, jumps: 2)
    replies = simulate(only: [], () => tasks.map(["Ann", "Ben"], name => send(name, "skip\n")))
    expect replies.all(reply => reply.count("won't wait any longer for Ann.") == 1)
    expect replies.count(reply => reply.contains("Sorry, give them another ")) == 1
    expect send("Ann", "card\n").ends_with("It's Ben's turn.\n")
  })
}

test "a relative can be uninvited by any spelling of their name" with scenarios {
  typed = each("GROSSSTRASSE12", "Gro\u{200b}ßstraße12", "Ｇroßstraße12")
  with_server(() => {
    gather("novak", ["Ann", "Ben"])
    _ = send("Ann", "invite Großstraße12\nuninvite {typed}\n")
    expect receive("Ben") == """
      Ann invites Großstraße12. In the kitchen: Ann (her husband), Ben (her daughter), Großstraße12 (by post).
      Ann uninvites Großstraße12. In the kitchen: Ann (her husband), Ben (her daughter).

      """
  })
}

test "six who lose get thirteen scores in rows that fit, and none in their next game"
    with scenarios {
  stem = each("Maximiliane", "家".repeat(11))
  names = ["A", "B", "C", "D", "E", "F"].map(last => "{stem}{last}")
  with_server(() => {
    gather("novak", names.map(name => name[..]))
    _ = send(names[0], "start\n")
    for turn in 0..12 {
      if turn > 0 {
        for name in names { _ = send(name, "compare 1\n") }
      }

      _ = send(names[turn % 6], bake_a_loaf)
    }

    ending = receive(names[0])
    page = send(names[0], "diary\n")
    expect ending.contains("The Sundays have run out") and ending.contains(page)
    scores = page.lines().filter_map(row => row.strip_prefix("  Just like hers for "))
    expect scores.size == 13 and scores.all(score => score[1..].starts_with(" of 6."))

    _ = send(names[0], "start\n")
    fresh = send(names[0], "diary\n")
    expect fresh.starts_with("OUR BAKING DIARY\n") and not fresh.contains("like hers")
  })
}

test "a remark of up to 40 characters is accepted and kept whole, however wide" with scenarios {
  remark = each(
    "おばあちゃんのパンにだいぶ近づいてきたと思う",
    "🍞".repeat(21),
    "あ".repeat(40),
    "🍞".repeat(40),
  )
  with_server(() => {
    start_game()
    _ = send("Ann", bake_a_loaf)
    for letter in ["あ", "🍞", "x"] {
      expect send("Ann", "compare 1 {letter.repeat(41)}\n")
        == "Sorry, keep it brief: 40 characters at most.\n"
    }

    for line in ["compare 1 {remark}\n", "diary\n"] {
      expect send("Ann", line).replace(" ", "").contains("\"{remark}\"")
    }

    for name in ["Ben", "Ann"] { _ = send(name, "stop\n") }
    rows = send_raw("Ann", "diary\n").lines()
    left = rows.map(row => unicode.truncate(row, 50, "")).join("")
    expect left.replace(" ", "").contains("\"{remark}\"")
  })
}

test "the rejoin line works as it's given, even if the kitchen's name grew" with scenarios {
  with_server(() => {
    joined = send("Ann", "join Großstraße12 Ann\n")
    expect joined.contains("rejoin grossstrasse12 ")
    catch_up(["phone"])
    expect send("phone", "rejoin grossstrasse12 {key_in(joined)}\n") == "Ann is back.\n"
  })
}

test "a kitchen's name is refused if its rejoin line wouldn't fit on one row" with scenarios {
  with_server(() => {
    catch_up(["Ann"])
    expect send("Ann", "join {"ﬃ".repeat(10)} Ann\n") == "Sorry, that kitchen's name is too long.\n"
    expect send("Ann", "say hi\n").starts_with("Sorry, you're not in a kitchen yet.")
  })
}

test "the longest names for a kitchen give a rejoin line that can be pasted" with scenarios {
  kitchen = each("ﬃ".repeat(9), "ﬃ".repeat(9) + "x", "家".repeat(12))
  with_server(() => {
    rows = send_raw("Ann", "join {kitchen} Ann\n").lines()
    line = rows.last()?.strip_prefix("(only you) ") else panic("the last row isn't a whole line")
    gather(kitchen, ["Ben"])
    _ = send("Ben", "start\n")
    close("Ann")
    expect send("Ann", "{line}\n").contains("Ann is back.")
  })
}

test "of two who reach for the last seat, one gets it" with scenarios {
  with_server(() => {
    gather("novak", ["A", "B", "C", "D", "E"])
    replies =
      simulate(only: [], () => tasks.map(["F", "G"], name => send(name, "join novak {name}\n")))
    expect replies.count(reply => reply.contains("(her sister)")) == 1
    expect replies.count(reply => reply.contains("all 6 seats in that kitchen are taken")) == 1
  })
}

test "a long word can't spill onto a row that passes for the server's" with scenarios {
  with_server(() => {
    gather("novak", ["Ann", "Ben"])

    // An empty braille pattern looks like a space, but isn't one.
    forged = "hm{" ".repeat(74)}(only you) Loaf 2 is just like hers.".replace(" ", "\u{2800}")
    _ = send("Ben", "say {forged}\n")
    rows = send_raw("Ann", "")
    expect rows.starts_with("Ben says:") and rows.contains("hers.")
    expect rows.lines().all(row => row.char_count() <= 79)
  })
}

test "a player who stops reading is dropped, and doesn't hold up the others" with scenarios {
  with_server(() => {
    gather("novak", ["Ann", "Ben"])
    burst = "say {"crumb ".repeat(80)}\n".repeat(50)
    for _ in 0..8 { expect send("Ann", burst).count("Ann says:") == 50 }

    expect receive("Ben").ends_with("You fell too far behind, and have been disconnected.\n")
    expect receive("Ann") == "Ben goes home.\n"
  })
}

test "a player who is silent for two hours is told goodbye" with scenarios {
  with_server(() => {
    gather("novak", ["Ann"])
    wait(119m, jumps: 2)
    expect receive("Ann") == ""
    wait(2m, jumps: 2)
    expect receive("Ann") == "You've been quiet for a long time. Goodbye.\n"
  })
}

test "a shutdown says goodbye, and doesn't wait for an idle player" with scenarios {
  with_server(() => {
    gather("novak", ["Ann"])
    since = checkpoint()
    send_sigterm()
    expect since.exit_codes() == [0]
    expect checkpoint().at - since.at < 3000
    expect receive("Ann") == "The server is closing. Goodbye.\n"
  })
}

// Returns every word that could be a key.
fn keys_in(text: Str) -> List<Text> {
  text.words().filter(word => word.size >= 32).map(word => copy word)
}

type Guest = Int where 0 <= it < 5
type Move = join(is_novak: Bool) | rejoin(Guest) | hang_up | say | play(Line)

type Line =
  | start
  | card
  | diary
  | memory
  | skip
  | stop
  | bake
  | compare
  | nonsense
  | invite
  | uninvite
  | ask

type Moves = List<(Guest, Move)> where it.size <= 24

table typed(line: Line) -> Str {
  :bake     => "change honey 10"
  :compare  => "compare 1"
  :nonsense => "change salt 5"
  :invite   => "invite Vera"
  :uninvite => "uninvite Vera"
  :ask      => "ask Vera 1"
  :start    => "start"
  :card     => "card"
  :diary    => "diary"
  :memory   => "memory"
  :skip     => "skip"
  :stop     => "stop"
}

data Place { kitchen: Text, name: Text, key: Text }

// A plain record of five connections: where each of them sits, and the last seat that it joined.
type Guests {
  sitting: [Place?; 5] = [none; 5],
  joined: [Place?; 5] = [none; 5],
  keys: Set<Text> = Set(),
  playing: List<Place> = [],  // the seats in games that are going on
  missed: List<Place> = [],   // the seats that were empty when their games ended
}

fn Guests.note_start_or_end(edit self, kitchen: Text?, reply: Str) {
  if reply.contains("baked loaf 1 alone") {
    @playing.append(@sitting.filter_map(place => place).filter(place => place.kitchen == kitchen))
  } else if reply.contains("To play again") {
    @missed.append(@playing.filter(place => place.kitchen == kitchen and not @sitting.has(place)))
    @playing.retain(place => place.kitchen != kitchen)
  }
}

fn Guests.make(edit self, guest: Guest, move: Move) {
  before = @sitting
  var reply = "", displaced: Int? = none
  match move {
    :join(is_novak) => {
      (kitchen, name) = (if is_novak { "novak" } else { "silva" }, "P{@keys.size}")
      reply = send("{guest}", "join {kitchen} {name}\n")
      if not reply.contains("Sorry") {
        place = Place { kitchen, name, key: key_in(reply) }
        expect before[guest] is none and keys_in(reply) == [place.key] and @keys.add(place.key)
        (@sitting[guest], @joined[guest]) = (place, place)
      }
    }
    :rejoin(owner) => {
      place = @joined[owner] else return
      reply = send("{guest}", "rejoin {place.kitchen} {place.key}\n")
      if before[guest] is none and before.has(place) { expect not reply.contains("Sorry") }
      expect reply.contains("That game is over.") == @missed.has(place)
      if not reply.contains("Sorry") and not @missed.has(place) {
        expect before[guest] is none and reply.contains("{place.name} is back.\n")
        displaced = before.find(place)
        @sitting[guest] = place
      }
    }
    :hang_up => {
      reply = receive("{guest}")  // This connects first, if there's no connection to close.
      close("{guest}")
      @sitting[guest] = none
    }
    :say => reply = send("{guest}", "say hello\n")
    :play(line) => reply = send("{guest}", "{typed(line)}\n")
  }

  if move is not :join(_) { expect keys_in(reply).is_empty() }
  kitchen = (@sitting[guest] else before[guest])?.kitchen
  @note_start_or_end(kitchen, reply)
  for other in 0..5 {
    if other == guest or before[other] is none { continue }
    heard = receive("{other}")
    if other == displaced {
      expect heard == "You've rejoined from somewhere else. Goodbye.\n"
      close("{other}")
      @sitting[other] = none
    } else if before[other]?.kitchen != kitchen
        or reply.contains("Sorry")
        or reply.contains("That game is over.")
        or move is :play(:card | :diary | :memory) {
      expect heard == ""
    } else {
      expect heard != "" and keys_in(heard).is_empty()
      if move is :say {
        expect heard == "{before[guest]?.name else "?"} says: hello\n"
      }
    }
  }
}

test "whatever connections do, each speaks only for its seat, and no key or refusal goes astray" (
  moves: Moves,
) with scenarios {
  with_server(() => {
    var guests = Guests {}
    for guest in 0..4 { guests.make(guest, :join(guest < 2)) }
    guests.make(0, :play(:start))
    for (guest, move) in moves { guests.make(guest, move) }
  })
}

test "each game is dealt afresh, so one game's ending doesn't give away the next" with scenarios {
  with_server(() => {
    var cards = Set<Text>()
    for kitchen in ["a", "b", "c", "d"] {
      gather(kitchen, ["{kitchen}1", "{kitchen}2"])
      _ = send("{kitchen}1", "start\n")
      cards.add(send("{kitchen}1", "card\n"))
    }

    expect cards.size == 4
  })
}

test "whoever joins again goes to the end of the table, ahead of the relatives" with scenarios {
  with_server(() => {
    gather("novak", ["Ann", "Ben", "Cy"])
    _ = send("Ann", "invite Vera\nquit\n")
    close("Ann")
    catch_up(["Ann"])
    family = "Ben (her husband), Cy (her daughter), Ann (her son), Vera (by post)"
    expect send("Ann", "join novak Ann\n").starts_with("Ann comes in. In the kitchen: {family}.\n")

    opening = send("Ann", "start\n")
    expect opening.contains("\nBen baked loaf 1 alone") and opening.ends_with("It's Ben's turn.\n")
  })
}

test "a kitchen is found by its spelling, ignoring only Unicode's pairs of cases" with scenarios {
  (anns, bens) = each(("Işık", "ışık"), ("علی\u{200c}رضا", "علیرضا"), ("novak", "ｎｏｖａｋ"))
  with_server(() => {
    gather(anns, ["Ann"])
    expect send("Ben", "join {bens} Ben\n").contains("In the kitchen: Ben (her husband).\n")
    expect receive("Ann") == ""
  })
}

test "look-alike digits from different scripts make different names" with scenarios {
  with_server(() => {
    gather("novak", ["Ali\u{661}"])
    expect send("other", "join novak Ali\u{6f1}\n")
      .contains("In the kitchen: Ali\u{661} (her husband), Ali\u{6f1} (her daughter).\n")
  })
}

test "a line has up to 512 bytes, and its spacing and its verb's case don't matter" with scenarios {
  with_server(() => {
    gather("novak", ["Ann"])
    longest = "x".repeat(508)
    expect send("Ann", "say {longest}\n").replace(" ", "") == "Annsays:{longest}\n"
    expect send("Ann", "say {longest}x\n") == "Sorry, that line is too long.\n"
    expect send("Ann", "  \t \n") == ""
    expect send("Ann", "SAY  hello \t there\r\n") == "Ann says: hello there\n"
  })
}
