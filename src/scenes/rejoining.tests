// Coming back with a `rejoin` line, to a seat or to the ending that was missed.
import tasks
import server/scenarios { close, write_bytes }
import /src/main { with_server }
import /src/testing/clients {
  bake_a_loaf, call_off, catch_up, game_over, gather, key_in, lose_game, receive, send, start_game,
}

test "only the key gets a seat back, with its memory" with scenarios {
  with_server(() => {
    (key, _) = start_game()
    remembered = send("Ann", "memory\n")
    close("Ann")
    expect receive("Ben").starts_with("Ann goes home.\n")

    expect send("Eve", "join novak Ann\n").contains("a game is going on")
    expect send("Eve", "rejoin novak {key[1..]}\n").contains("no seat there has that key")
    expect send("Eve", "rejoin silva {key}\n").contains("no such kitchen")
    expect send("Ben", "rejoin novak {key}\n") == "Sorry, you're already in a kitchen.\n"
    expect send("Ann", "rejoin novak {key}\n").contains(remembered)
    expect receive("Ben") == "Ann is back.\n"
  })
}

test "of several connections with one key, only the latest keeps the seat" with scenarios {
  with_server(() => {
    (key, _) = start_game()
    replies = simulate(
      only: [],
      () => tasks.map(["phone", "laptop"], device => send(device, "rejoin novak {key}\n")),
    )
    expect replies.count(reply => reply.ends_with("from somewhere else. Goodbye.\n")) == 1
    expect write_bytes("Ann", "", 1s).is_closed()
    expect receive("Ben") == "Ann is back.\nAnn is back.\n"
  })
}

test "a player who drops out before the game is told how to come back" with scenarios {
  with_server(() => {
    joined = send("Ann", "join novak Ann\n")
    gather("novak", ["Ben"])
    close("Ann")
    catch_up(["Ann"])
    expect send("Ann", "rejoin novak {key_in(joined)}\n").contains("Type: join KITCHEN NAME")
    expect send("Ann", "join novak Ann\n").starts_with("Ann comes in.")
    expect joined.contains("If you lose your connection during a game, come back with:")
  })
}

test "a player who saw the ending gets their seat back from their `rejoin` line" with scenarios {
  with_server(() => {
    (key, _) = start_game()
    page = call_off(["Ann", "Ben"])

    catch_up(["Ann", "phone"])
    expect send("phone", "rejoin novak {key}\n") == "Ann is back.\n"
    expect receive("Ben") == "Ann is back.\n"
    expect receive("Ann") == "You've rejoined from somewhere else. Goodbye.\n"
    expect send("phone", "diary\n") == page and page.contains("MARTA'S SUNDAY BREAD")
    for line in ["card\n", "memory\n"] {
      expect send("phone", line) == "Sorry, the baking hasn't begun. Type: start\n"
    }
  })
}

type Stage = gathering | playing | over

test "whenever a player drops out, doing as they're told gets them back in" with scenarios {
  (stage, is_ben_there) = (each(Stage.all), each(true, false))
  with_server(() => {
    key = gather("novak", ["Ann", "Ben"])[0]
    if stage is not :gathering { _ = send("Ann", "start\n") }
    close("Ann")
    if stage is :over { lose_game(["Ben"]) }
    if not is_ben_there { close("Ben") }

    catch_up(["Ann"])
    reply = send("Ann", "rejoin novak {key}\n")
    expect reply.contains("Ann is back.") == (stage is :playing)
    expect reply.contains("MARTA'S SUNDAY") == (stage is :over)
    if stage is not :playing {
      expect reply.contains("Type: join KITCHEN NAME")
      expect send("Ann", "join novak Ann\n").starts_with("Ann comes in.")
    }

    expect send("Ann", "diary\n").contains("MARTA'S SUNDAY") == (stage is :over and is_ben_there)
  })
}

test "a player who missed the ending is shown it, whoever has the kitchen now" with scenarios {
  with_server(() => {
    (anns, bens) = start_game()
    close("Ben")
    told = game_over(lose_game(["Ann"]))
    close("Ann")

    catch_up(["Ann", "Ben"])
    expect send("Ben", "rejoin novak {bens}\n") == told
    expect send("Ben", "diary\n").starts_with("Sorry, you're not in a kitchen yet.")
    expect send("Ann", "rejoin novak {anns}\n").starts_with("Sorry, there's no such kitchen.")

    gather("novak", ["Cy", "Dora"])
    for name in ["Cy", "Dora"] { _ = send(name, "start\n") }
    expect send("Ben", "rejoin NOVAK {bens}\n") == told
    expect receive("Cy") == "" and receive("Dora") == ""
  })
}

test "only the whole key shows a missed ending, and its owner can join again" with scenarios {
  with_server(() => {
    (_, key) = start_game()
    close("Ben")
    told = game_over(call_off(["Ann"]))

    catch_up(["Ben"])
    expect send("Ben", "rejoin novak {key}\n") == told
    altered = "{key[..31]}{if key.ends_with("0") { 1 } else { 0 }}"
    expect send("Ben", "rejoin novak {altered}\n").starts_with("Sorry, no seat there has that key.")
    expect send("Ben", "rejoin silva {key}\n").starts_with("Sorry, there's no such kitchen.")
    expect receive("Ann") == ""

    joined = send("Ben", "join novak Ben\n")
    expect joined.starts_with("Ben comes in.") and key_in(joined) != key
    expect send("Ben", "rejoin novak {key}\n") == told
  })
}

test "each of a player's old keys shows its own game's ending, even during another" with scenarios {
  with_server(() => {
    (_, first_key) = start_game()
    close("Ben")
    first_page = call_off(["Ann"])
    expect first_page.contains("Loaf 1.") and not first_page.contains("Loaf 2.")

    second_key = key_in(send("Ben", "join novak Ben\n"))
    _ = send("Ann", "start\n")
    catch_up(["Ben"])
    card = send("Ben", "card\n")
    expect send("Ben", "rejoin novak {first_key}\n") == game_over(first_page)
    expect receive("Ann") == "" and send("Ben", "card\n") == card

    close("Ben")
    _ = send("Ann", bake_a_loaf)
    second_page = call_off(["Ann"])
    expect second_page.contains("Loaf 2.") and not second_page.contains("Loaf 3.")
    catch_up(["Ben"])
    expect send("Ben", "rejoin novak {first_key}\n") == game_over(first_page)
    expect send("Ben", "rejoin novak {second_key}\n") == game_over(second_page)
  })
}

// What one of Ann's family does in a game. Ann herself always sees it through.
type Attendance = stays | drops_out | comes_back | leaves_afterward

data Sitting { family: [Attendance; 3], is_lost: Bool, does_ann_leave: Bool }

// A plain record of every key that was given out in novak.
type Keyring {
  seated: Map<Text, Text> = Map(),  // each player's key, while they have a seat
  spent: Map<Text, Text?> = Map(),  // each other key, with the last page if its owner missed that
}

fn Keyring.try_spent_keys(self) {
  for key, missed in @spent {
    reply = send("finder", "rejoin novak {key}\n")
    if missed is some(page) {
      expect reply == game_over(page)
    } else {
      expect reply.starts_with("Sorry, ") and not reply.contains("DIARY")
    }
  }

  expect send("finder", "say hi\n").starts_with("Sorry, you're not in a kitchen yet.")
}

fn Keyring.play(edit self, sitting: Sitting) {
  ann = if sitting.does_ann_leave { Attendance.leaves_afterward } else { :stays }
  plans = [("Ann", ann)] + List.filled_by(3, at => (["Ben", "Cy", "Di"][at], sitting.family[at]))
  for (name, _) in plans {
    if not @seated.has(name) { @seated[name] = key_in(send(name, "join novak {name}\n")) }
  }

  _ = send("Ann", "start\n")
  for (name, plan) in plans {
    if plan is :drops_out | :comes_back { close(name) }
    if plan is :comes_back { _ = send(name, "rejoin novak {@seated[name]}\n") }
  }

  @try_spent_keys()
  present = plans.filter(((_, plan)) => plan is not :drops_out).map(((name, _)) => name)
  page = if sitting.is_lost { lose_game(present) } else { call_off(present) }
  for (name, plan) in plans {
    if plan is :leaves_afterward { close(name) }
    if plan is :drops_out | :leaves_afterward {
      @spent[@seated[name]] = if plan is :drops_out { page } else { none }
      _ = @seated.swap_remove(name)
    }
  }

  @try_spent_keys()
}

test "an old key shows the ending that its owner missed, and no other key shows any" (
  sittings: [Sitting; 3],
) with scenarios {
  with_server(() => {
    catch_up(["finder"])
    var keys = Keyring {}
    for sitting in sittings { keys.play(sitting) }
  })
}
