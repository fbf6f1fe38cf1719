// A game that everyone has left: how long it keeps its kitchen, and the warning before it goes.
import tasks
import server/scenarios { close, wait, write_bytes }
import /src/main { with_server }
import /src/testing/clients {
  bake_a_loaf, catch_up, gather, hang_up, key_in, receive, send, start_game,
}

const game_going_on = "Sorry, a game is going on in that kitchen."

const warning = """
  Sorry, an unfinished game was left in that kitchen.
  To go on with it, type: rejoin KITCHEN KEY
  Joining again throws it away.

  """

test "a game that everyone has left keeps its kitchen for an hour" with scenarios {
  with_server(() => {
    (key, _) = start_game()
    hang_up(["Ben", "Ann"])
    wait(59m, jumps: 2)
    expect send("Cy", "join novak Cy\n").contains("a game is going on")
    expect send("Ann", "rejoin novak {key}\n").contains("Your turn.")

    close("Ann")
    wait(61m, jumps: 2)
    expect send("Cy", "join novak Cy\n") == warning
    expect send("Cy", "join novak Cy\n")
      .starts_with("Cy comes in. In the kitchen: Cy (her husband).")
    expect send("Ann", "rejoin novak {key}\n").contains("no seat there has that key")
  })
}

test "a `join` after an hour's break is warned, and the family can go on with its game"
    with scenarios {
  with_server(() => {
    (anns, bens) = start_game()
    _ = send("Ann", "{bake_a_loaf}compare 1\n")
    _ = send("Ben", "compare 1 nearly\n")
    diary = send("Ben", "diary\n")
    hang_up(["Ben", "Ann"])
    catch_up(["Ann", "Ben"])

    wait(59m, jumps: 2)
    expect send("Ann", "join novak Ann\n".repeat(3)).count(game_going_on) == 3
    wait(2m, jumps: 2)
    expect send("Ann", "join novak Ann\n") == warning
    back = send("Ben", "rejoin novak {bens}\n")
    expect back.cut_text("her card").0.trim_end() == "Ben is back.\n\n{diary.trim_end()}"
    expect send("Ann", "join novak Ann\n").starts_with(game_going_on)
    expect send("Ann", "rejoin novak {anns}\n").starts_with("Ann is back.\n")
  })
}

test "a connection that was warned takes over the kitchen with its next `join`" with scenarios {
  with_server(() => {
    (anns, bens) = start_game()
    hang_up(["Ben", "Ann"])
    wait(61m, jumps: 2)
    catch_up(["Eve", "Cy", "Ann"])
    expect send("Eve", "join novak Eve\n") == warning and send("Cy", "join novak Cy\n") == warning
    _ = send("Eve", "help\n")
    expect send("Eve", "join NOVAK Eve\n")
      .starts_with("Eve comes in. In the kitchen: Eve (her husband).\n")
    for key in [anns, bens] {
      expect send("Ann", "rejoin novak {key}\n").starts_with("Sorry, no seat there has that key.")
    }

    expect receive("Eve") == ""
  })
}

test "whoever takes over an abandoned kitchen gets none of its relatives" with scenarios {
  with_server(() => {
    gather("novak", ["Ann"])
    _ = send("Ann", "invite Vera\nstart\n")
    close("Ann")
    wait(61m, jumps: 2)
    expect send("Cy", "join novak Cy\n").ends_with(warning)
    expect send("Cy", "join novak Cy\n").contains("In the kitchen: Cy (her husband).\n")
  })
}

test "a warning about one abandoned kitchen doesn't do for another" with scenarios {
  with_server(() => {
    start_game()
    hang_up(["Ben", "Ann"])
    _ = send("Di", "join silva Di\ninvite Vera\nstart\n")
    close("Di")
    wait(61m, jumps: 2)
    catch_up(["Eve"])
    expect send("Eve", "join novak Eve\njoin silva Eve\njoin novak Eve\n") == warning.repeat(3)
  })
}

test "a `join` that isn't plain text uses a warning up, and no other such line does"
    with scenarios {
  (verb, byte) = (each("join", "say"), each(u8(0xff), u8(0x1b)))
  with_server(() => {
    start_game()
    hang_up(["Ben", "Ann"])
    wait(61m, jumps: 2)
    expect send("Eve", "join novak Eve\n").ends_with(warning)
    reply = write_bytes("Eve", concat(["{verb} novak Eve", [byte], "\n"]), 200ms)
    expect reply.bytes() == "Sorry, I can only read plain text.\n".bytes
    expect (send("Eve", "join novak Eve\n") == warning) == (verb == "join")
  })
}

test "two who were warned, and join again at once, meet in one new kitchen" with scenarios {
  with_server(() => {
    start_game()
    hang_up(["Ben", "Ann"])
    wait(61m, jumps: 2)
    names = ["Eve", "Cy"]
    gather("novak", names)
    replies = simulate(only: [], () => tasks.map(names, name => send(name, "join novak {name}\n")))
    expect replies.all(reply => reply.count("(her daughter).") == 1 and not reply.contains("Sorry"))
  })
}

// Lines that are always refused, or that only show something.
table Detour     | line: Str               | is_join: Bool {
  busy_kitchen   | "join silva Eve"        | true
  long_kitchen   | "join ﬃﬃﬃﬃﬃﬃﬃﬃﬃﬃ Eve"   | true
  bad_name       | "JOIN silva Anne-Marie" | true
  no_name        | "join novak"            | true
  help           | "help"                  | false
  wrong_key      | "rejoin novak 0"        | false
  bad_invitation | "invite Anne-Marie"     | false
}

type Caller = eve | cy
type Errand = join(Caller) | detour(Caller, Detour) | hang_up(Caller) | visit | wait(is_long: Bool)
type Errands = List<Errand> where it.size <= 16

// A plain record of the game that was left in novak.
type LeftGame { key: Text, minutes: Int = 0, warned: Set<Text> = Set() }

fn LeftGame.run(edit self, errand: Errand) {
  match errand {
    :join(caller) => {
      reply = send(caller.name, "join novak Eve\n")
      if @minutes < 60 {
        expect reply.starts_with(game_going_on)
      } else if @warned.add(caller.name) {
        expect reply == warning
      } else {
        expect reply.starts_with("Eve comes in. In the kitchen: Eve (her husband).\n")

        // The newcomer leaves a game too, and nobody has been warned about that one.
        _ = send(caller.name, "invite Vera\nstart\n")
        self = LeftGame { key: key_in(reply) }
        @run(:hang_up(caller))
      }
    }
    :detour(caller, detour) => {
      expect send(caller.name, "{detour.line}\n").starts_with("Sorry, ") == (detour is not :help)
      if detour.is_join { @warned.swap_remove(caller.name) }
    }
    :hang_up(caller) => {
      close(caller.name)
      catch_up([caller.name])
      @warned.swap_remove(caller.name)
    }
    :visit => {
      expect send("owner", "rejoin novak {@key}\n").contains("OUR BAKING DIARY")
      close("owner")
      self = LeftGame { key: @key }
    }
    :wait(is_long) => {
      minutes = if is_long { 61 } else { 31 }
      wait(1m * minutes, jumps: 2)
      @minutes += minutes
      for name in ["eve", "cy", "Di"] { _ = send(name, "\n") }  // This keeps them connected.
    }
  }
}

test "a `join` throws a game away exactly when that connection has just been warned about it" (
  errands: Errands,
) with scenarios {
  with_server(() => {
    var left = LeftGame { key: start_game().0 }
    hang_up(["Ben", "Ann"])
    _ = send("Di", "join silva Di\ninvite Vera\nstart\n")
    catch_up(["eve", "cy"])

    // Eve is warned before these errands, and tries her luck after them.
    for errand in [Errand.wait(true), :join(:eve)] { left.run(errand) }
    for errand in errands + [:join(:eve), :visit] { left.run(errand) }
  })
}
