// Inviting relatives, and asking them about a loaf.
import tasks
import server/scenarios { close }
import /src/main { with_server }
import /src/testing/clients { bake_a_loaf, catch_up, gather, key_in, receive, send }

test "one player and one relative can play" with scenarios {
  with_server(() => {
    gather("novak", ["Ann"])
    expect send("Ann", "start\n").ends_with("or type: invite NAME\n")
    expect send("Ann", "invite Vera\n")
      == "Ann invites Vera. In the kitchen: Ann (her husband), Vera (by post).\n"

    opening = send("Ann", "start\n")
    expect opening.count("You remember") == 1 and opening.count("\nVera writes: Loaf 1 is ") == 1
    expect send("Ann", "ask Vera 1\n").starts_with("Sorry, a relative can only compare")
    turn = send("Ann", "{bake_a_loaf}compare 1\n")
    expect turn.contains("loaf 3 of 13. Your turn.") and not turn.contains("Vera writes")
    expect send("Ann", "invite Zed\nuninvite Vera\n")
      == "Sorry, that kitchen is in the middle of a game.\n".repeat(2)

    expect send("Ann", "stop\n").contains("Vera, the ")
    expect send("Ann", "start\n").contains("\nVera writes: Loaf 1 is ")
  })
}

test "players and relatives share six places, and no two have the same name" with scenarios {
  with_server(() => {
    gather("novak", ["Ann"])
    catch_up(["Ben"])
    _ = send("Ann", "invite Vera\n")
    taken = "Sorry, someone in that kitchen already has that name.\n"
    expect send("Ann", "invite VERA\ninvite ann\n") == taken.repeat(2)
    expect send("Ben", "join novak vera\n") == taken
    expect send("Ann", "uninvite Ann\n") == "Sorry, no relative by that name has been invited.\n"

    _ = send("Ann", "invite Otto\ninvite Ida\ninvite Max\ninvite Una\n")
    full = "Sorry, all 6 seats in that kitchen are taken.\n"
    expect send("Ann", "invite Zed\n") == full and send("Ben", "join novak Ben\n") == full

    others = "Otto (by post), Ida (by post), Max (by post), Una (by post).\n"
    expect send("Ann", "uninvite vera\n")
      == "Ann uninvites Vera. In the kitchen: Ann (her husband), {others}"
    expect send("Ben", "join novak Ben\n")
      .starts_with("Ben comes in. In the kitchen: Ann (her husband), Ben (her daughter), {others}")

    // The invitations outlast whoever made them, but not the last player.
    close("Ann")
    expect send("Ben", "uninvite Otto\n").contains("Ben (her husband), Ida (by post)")
    close("Ben")
    expect send("Cy", "join novak Cy\n").contains("In the kitchen: Cy (her husband).\n")
  })
}

test "of a newcomer and an invitation that reach for the last place, one gets it" with scenarios {
  with_server(() => {
    gather("novak", ["Ann"])
    _ = send("Ann", "invite A\ninvite B\ninvite C\ninvite D\n")
    lines = [("Ann", "invite Zed\n"), ("Ben", "join novak Ben\n")]
    replies = simulate(only: [], () => tasks.map(lines, ((name, line)) => send(name, line)))
    expect replies.count(reply => reply.contains("all 6 seats in that kitchen are taken")) == 1
  })
}

// Ann and Ben start a game with Vera and Otto, and bake loaf 2.
fn bake_with_relatives() {
  gather("novak", ["Ann", "Ben"])
  _ = send("Ann", "invite Vera\ninvite Otto\nstart\n{bake_a_loaf}")
  catch_up(["Ben"])
}

test "a refused `ask` uses nothing up, and nobody else hears of it" with scenarios {
  with_server(() => {
    bake_with_relatives()
    for wrong in ["Vera 2", "Vera 0", "Vera", "Vera 1 please", "Ben 1", "Zed 1"] {
      expect send("Ann", "ask {wrong}\n").starts_with("Sorry, ")
    }

    expect send("Ann", "invite Zed\nuninvite Otto\n").count("Sorry, ") == 2
    expect receive("Ben") == ""
    answer = send("Ann", "ask Vera 1\n")
    expect answer.contains("\nVera writes: Loaf 2 is ") and receive("Ben") == answer
  })
}

test "two who ask a relative at once get one letter" with scenarios {
  with_server(() => {
    bake_with_relatives()
    replies =
      simulate(only: [], () => tasks.map(["Ann", "Ben"], name => send(name, "ask Vera 1\n")))
    expect replies.all(reply => reply.count("Vera writes: ") == 1)
    expect replies.count(reply => reply.contains("You can ask again from loaf 5.")) == 1
  })
}

test "someone who plays alone and rejoins sees every letter, in rows that fit" with scenarios {
  stem = each("Maximiliane", "家".repeat(11))
  names = ["A", "B", "C", "D", "E"].map(last => "{stem}{last}")
  with_server(() => {
    key = key_in(send("Ann", "join novak Ann\n"))
    for name in names { _ = send("Ann", "invite {name}\n") }
    _ = send("Ann", "start\n{bake_a_loaf}ask {names[0]} 1\n")
    close("Ann")

    back = send("Ann", "rejoin novak {key}\n")
    expect names.all(name => back.count("{name} writes: Loaf 1 is ") == 1)
    expect back.count(" writes: ") == 6 and back.contains("{names[0]} writes: Loaf 2 is ")
    expect back.count("You remember") == 1 and not back.contains(", the ")
    expect back.contains("You can ask {names[1..].join(", ")} about loaf 2.")
    for at, name in names {
      expect send("Ann", "ask {name} 1\n").starts_with("Sorry, ") == (at == 0)
    }

    expect send("Ann", "stop\n").count(" writes: ") == 10
  })
}

test "the last page keeps its own game's relatives, whoever is invited afterward" with scenarios {
  with_server(() => {
    gather("novak", ["Ann"])
    _ = send("Ann", "invite Vera\nstart\nstop\n")
    page = send("Ann", "diary\n")
    expect send("Ann", "uninvite Vera\ninvite Otto\n").ends_with("(her husband), Otto (by post).\n")
    expect send("Ann", "diary\n") == page
    expect page.contains("Vera, the ") and not page.contains("Otto")
  })
}
