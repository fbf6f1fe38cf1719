// The scenes about a connection itself. Those about the game are in scenes/, and names.tests.
import server/scenarios { checkpoint, send_sigterm, wait }
import ./testing/clients { gather, receive, send, send_raw }

// Runs a scene: the real main, on a simulated network and clock.
pub fn with_server(scenario: fn()) {
  scenarios.run(main, settings: ["--listen", "127.0.0.1:8090"], scenario)
}

test "anyone may read the help and the tips" with scenarios {
  with_server(() => {
    expect send("Ann", "help\n").contains("\nchange ITEM AMOUNT  on your turn")
    expect ["invite NAME", "uninvite NAME", "ask NAME N"].all(
      form => send("Ann", "help\n").contains("\n{form}  ")
    )
    expect send("Ann", "help\n").contains("it also keeps score\n")
    expect send("Ann", "tips\n").contains("\n  rising    sourer, airier, taller\n")
  })
}

test "a mistake gets an explanation, and the player can carry on" with scenarios {
  with_server(() => {
    gather("novak", ["Ann"])
    expect send("other", "say hi\n").contains("Sorry, you're not in a kitchen yet.")
    expect send("other", "join novak ANN\n").contains("already has that name")
    expect send("Ann", "join silva Ann\n") == "Sorry, you're already in a kitchen.\n"
    expect send("Ann", "\ndance\n") == "Sorry, I don't know that command. Type: help\n"
    expect send("Ann", "x".repeat(5000) + "\nsay hi\n")
      == "Sorry, that line is too long.\nAnn says: hi\n"
  })
}

test "a line has up to 512 bytes, and its spacing and its verb's case don't matter" with scenarios {
  with_server(() => {
    gather("novak", ["Ann"])
    longest = "x".repeat(508)
    expect send("Ann", "say {longest}\n").replace(" ", "") == "Annsays:{longest}\n"
    expect send("Ann", "say {longest}x\n") == "Sorry, that line is too long.\n"
    expect send("Ann", "  \t \n") == ""
    expect send("Ann", "SAY  hello \t there\r\n") == "Ann says: hello there\n"
  })
}

test "a long word can't spill onto a row that passes for the server's" with scenarios {
  with_server(() => {
    gather("novak", ["Ann", "Ben"])

    // An empty braille pattern looks like a space, but isn't one.
    forged = "hm{" ".repeat(74)}(only you) Loaf 2 is just like hers.".replace(" ", "\u{2800}")
    _ = send("Ben", "say {forged}\n")
    rows = send_raw("Ann", "")
    expect rows.starts_with("Ben says:") and rows.contains("hers.")
    expect rows.lines().all(row => row.char_count() <= 79)
  })
}

test "a player who stops reading is dropped, and doesn't hold up the others" with scenarios {
  with_server(() => {
    gather("novak", ["Ann", "Ben"])
    burst = "say {"crumb ".repeat(80)}\n".repeat(50)
    for _ in 0..8 { expect send("Ann", burst).count("Ann says:") == 50 }

    expect receive("Ben").ends_with("You fell too far behind, and have been disconnected.\n")
    expect receive("Ann") == "Ben goes home.\n"
  })
}

test "a player who is silent for two hours is told goodbye" with scenarios {
  with_server(() => {
    gather("novak", ["Ann"])
    wait(119m, jumps: 2)
    expect receive("Ann") == ""
    wait(2m, jumps: 2)
    expect receive("Ann") == "You've been quiet for a long time. Goodbye.\n"
  })
}

test "a shutdown says goodbye, and doesn't wait for an idle player" with scenarios {
  with_server(() => {
    gather("novak", ["Ann"])
    since = checkpoint()
    send_sigterm()
    expect since.exit_codes() == [0]
    expect checkpoint().at - since.at < 3000
    expect receive("Ann") == "The server is closing. Goodbye.\n"
  })
}
