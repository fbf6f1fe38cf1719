// Calling a game off.
import tasks
import server/scenarios { close }
import /src/main { with_server }
import /src/testing/clients { game_over, gather, key_in, receive, send, start_game }

test "a family that started too early can call it off, and start again with Cy" with scenarios {
  with_server(() => {
    start_game()
    refusal = send("Cy", "join novak Cy\n")
    expect refusal.contains("Sorry, a game is going on")
    expect refusal.ends_with("Its players can also call it off, if they each type: stop\n")

    asked = "Ann asks to call off the game.\nYet to agree: Ben. To agree, type: stop\n"
    expect send("Ann", "stop\n") == asked and receive("Ben") == asked

    ending = send("Ben", "stop\n")
    expect receive("Ann") == ending and receive("Cy") == ""
    expect ending.contains("You have called off the game.")
    expect not ending.contains("You have won") and not ending.contains("run out")
    page = send("Ann", "diary\n")
    expect ending.contains(page) and page.contains("MARTA'S SUNDAY BREAD")
    expect page.contains("Loaf 1.") and not page.contains("Loaf 2.")

    gather("novak", ["Cy"])
    expect send("Cy", "start\n").contains("(only you) You remember")
    expect send("Cy", "stop\n").contains("Yet to agree: Ann, Ben.")
  })
}

test "when the last who hadn't agreed drops out, it takes another `stop`" with scenarios {
  with_server(() => {
    gather("novak", ["Ann", "Ben"])
    key = key_in(send("Cy", "join novak Cy\n"))
    _ = send("Ann", "start\nstop\n")
    _ = send("Ben", "stop\n")
    close("Cy")
    expect receive("Ben") == "Cy goes home.\n"
    expect send("Ann", "card\n").ends_with("Your turn. Type: change ITEM AMOUNT\n")

    ending = send("Ann", "stop\n")
    expect ending.contains("You have called off the game.")
    expect ["Ann", "Ben", "Cy"].all(name => ending.contains("{name}, the "))
    expect send("Cy", "rejoin novak {key}\n").ends_with(game_over(send("Ann", "diary\n")))
  })
}

test "a player's request to stop lapses when they rejoin" with scenarios {
  has_dropped = each(true, false)
  with_server(() => {
    gather("novak", ["Ann"])
    key = key_in(send("Ben", "join novak Ben\n"))
    _ = send("Ben", "start\nstop\n")
    if has_dropped { close("Ben") }
    expect send("phone", "rejoin novak {key}\n").contains("Ben is back.")
    expect send("Ann", "stop\n").ends_with("Yet to agree: Ben. To agree, type: stop\n")
  })
}

test "`stop` is refused outside a game, and when it's only talk" with scenarios {
  with_server(() => {
    expect send("Ann", "help\n").contains("\nstop  ")
    expect send("Ann", "stop\n").starts_with("Sorry, you're not in a kitchen yet.")
    gather("novak", ["Ann", "Ben"])
    expect send("Ann", "stop\n").starts_with("Sorry, the baking hasn't begun.")

    _ = send("Ann", "start\n")
    expect send("Ann", "stop adding rye\n").starts_with("Sorry, stop goes on a line by itself.")
    expect send("Ben", "stop\n").contains("Yet to agree: Ann.")
    expect send("Ann", "stop\n").contains("You have called off the game.")
    expect send("Ann", "stop\n").starts_with("Sorry, the baking hasn't begun.")
  })
}

test "three who stop at once get one ending" with scenarios {
  with_server(() => {
    names = ["Ann", "Ben", "Cy"]
    gather("novak", names)
    _ = send("Ann", "start\n")
    replies = simulate(only: [], () => tasks.map(names, name => send(name, "stop\n")))
    expect replies.all(reply => reply.count("asks to call off") == 3)
    expect replies.all(reply => reply.count("MARTA'S SUNDAY BREAD") == 1)
  })
}
