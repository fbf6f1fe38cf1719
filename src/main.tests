// These tests run the real main on a simulated network and clock.
import server/scenarios { checkpoint, close, send_sigterm, wait }
import ./testing/clients { catch_up, gather, key_in, receive, send, send_raw }

pub fn with_server(scenario: fn()) {
  scenarios.run(main, settings: ["--listen", "127.0.0.1:8090"], scenario)
}

test "anyone may read the help and the tips" with scenarios {
  with_server(() => {
    expect send("Ann", "help\n").contains("\nchange ITEM AMOUNT  on your turn")
    expect ["invite NAME", "uninvite NAME", "ask NAME N"].all(
      form => send("Ann", "help\n").contains("\n{form}  ")
    )
    expect send("Ann", "help\n").contains("it also keeps score\n")
    expect send("Ann", "tips\n").contains("\n  rising    sourer, airier, taller\n")
  })
}

test "a mistake gets an explanation, and the player can carry on" with scenarios {
  with_server(() => {
    gather("novak", ["Ann"])
    expect send("other", "say hi\n").contains("Sorry, you're not in a kitchen yet.")
    expect send("other", "join novak ANN\n").contains("already has that name")
    expect send("Ann", "join silva Ann\n") == "Sorry, you're already in a kitchen.\n"
    expect send("Ann", "\ndance\n") == "Sorry, I don't know that command. Type: help\n"
    expect send("Ann", "x".repeat(5000) + "\nsay hi\n")
      == "Sorry, that line is too long.\nAnn says: hi\n"
  })
}

test "nobody can sit down as a second Ann, or with no name to be seen" with scenarios {
  with_server(() => {
    gather("novak", ["Ann"])
    name = each("Ann\u{34f}", "\u{1d5a0}nn", "\u{3164}", "\u{301}")
    expect send("Eve", "join novak {name}\n").contains("Sorry, ")
    expect receive("Ann") == ""
  })
}

test "a name with many marks, a non-joiner or its own digits suits a player, relative or kitchen"
    with scenarios {
  name = each("लक्ष्मीनारायण", "வெங்கடேஸ்வரன்", "राम२", "علی\u{200c}رضا", "कि".repeat(12))
  with_server(() => {
    catch_up(["laptop", "phone"])
    joined = send_raw("laptop", "join {name} {name}\n")
    expect joined.starts_with("{name} comes in.")
    line = joined.lines().last()?.strip_prefix("(only you) ") else panic("no whole rejoin line")
    expect send("phone", "{line}\n") == "{name} is back.\n"

    gather("novak", ["Ann"])
    expect send("Ann", "invite {name}\nstart\n").contains("\n{name} writes: Loaf 1 is ")
  })
}

test "a non-joiner or a full-width digit doesn't make a taken name new" with scenarios {
  (seated, typed) = each(("علی\u{200c}رضا", "علیرضا"), ("Ann2", "Ann２"))
  with_server(() => {
    gather("novak", [seated])
    catch_up(["Eve"])
    expect send("Eve", "join novak {typed}\n")
      == "Sorry, someone in that kitchen already has that name.\n"
  })
}

test "a relative can be uninvited by any spelling of their name" with scenarios {
  typed = each("GROSSSTRASSE12", "Gro\u{200b}ßstraße12", "Ｇroßstraße12")
  with_server(() => {
    gather("novak", ["Ann", "Ben"])
    _ = send("Ann", "invite Großstraße12\nuninvite {typed}\n")
    expect receive("Ben") == """
      Ann invites Großstraße12. In the kitchen: Ann (her husband), Ben (her daughter), Großstraße12 (by post).
      Ann uninvites Großstraße12. In the kitchen: Ann (her husband), Ben (her daughter).

      """
  })
}

test "the rejoin line works as it's given, even if the kitchen's name grew" with scenarios {
  with_server(() => {
    joined = send("Ann", "join Großstraße12 Ann\n")
    expect joined.contains("rejoin grossstrasse12 ")
    catch_up(["phone"])
    expect send("phone", "rejoin grossstrasse12 {key_in(joined)}\n") == "Ann is back.\n"
  })
}

test "a kitchen's name is refused if its rejoin line wouldn't fit on one row" with scenarios {
  with_server(() => {
    catch_up(["Ann"])
    expect send("Ann", "join {"ﬃ".repeat(10)} Ann\n") == "Sorry, that kitchen's name is too long.\n"
    expect send("Ann", "say hi\n").starts_with("Sorry, you're not in a kitchen yet.")
  })
}

test "the longest names for a kitchen give a rejoin line that can be pasted" with scenarios {
  kitchen = each("ﬃ".repeat(9), "ﬃ".repeat(9) + "x", "家".repeat(12))
  with_server(() => {
    rows = send_raw("Ann", "join {kitchen} Ann\n").lines()
    line = rows.last()?.strip_prefix("(only you) ") else panic("the last row isn't a whole line")
    gather(kitchen, ["Ben"])
    _ = send("Ben", "start\n")
    close("Ann")
    expect send("Ann", "{line}\n").contains("Ann is back.")
  })
}

test "a long word can't spill onto a row that passes for the server's" with scenarios {
  with_server(() => {
    gather("novak", ["Ann", "Ben"])

    // An empty braille pattern looks like a space, but isn't one.
    forged = "hm{" ".repeat(74)}(only you) Loaf 2 is just like hers.".replace(" ", "\u{2800}")
    _ = send("Ben", "say {forged}\n")
    rows = send_raw("Ann", "")
    expect rows.starts_with("Ben says:") and rows.contains("hers.")
    expect rows.lines().all(row => row.char_count() <= 79)
  })
}

test "a player who stops reading is dropped, and doesn't hold up the others" with scenarios {
  with_server(() => {
    gather("novak", ["Ann", "Ben"])
    burst = "say {"crumb ".repeat(80)}\n".repeat(50)
    for _ in 0..8 { expect send("Ann", burst).count("Ann says:") == 50 }

    expect receive("Ben").ends_with("You fell too far behind, and have been disconnected.\n")
    expect receive("Ann") == "Ben goes home.\n"
  })
}

test "a player who is silent for two hours is told goodbye" with scenarios {
  with_server(() => {
    gather("novak", ["Ann"])
    wait(119m, jumps: 2)
    expect receive("Ann") == ""
    wait(2m, jumps: 2)
    expect receive("Ann") == "You've been quiet for a long time. Goodbye.\n"
  })
}

test "a shutdown says goodbye, and doesn't wait for an idle player" with scenarios {
  with_server(() => {
    gather("novak", ["Ann"])
    since = checkpoint()
    send_sigterm()
    expect since.exit_codes() == [0]
    expect checkpoint().at - since.at < 3000
    expect receive("Ann") == "The server is closing. Goodbye.\n"
  })
}

test "a kitchen is found by its spelling, ignoring only Unicode's pairs of cases" with scenarios {
  (anns, bens) = each(("Işık", "ışık"), ("علی\u{200c}رضا", "علیرضا"), ("novak", "ｎｏｖａｋ"))
  with_server(() => {
    gather(anns, ["Ann"])
    expect send("Ben", "join {bens} Ben\n").contains("In the kitchen: Ben (her husband).\n")
    expect receive("Ann") == ""
  })
}

test "look-alike digits from different scripts make different names" with scenarios {
  with_server(() => {
    gather("novak", ["Ali\u{661}"])
    expect send("other", "join novak Ali\u{6f1}\n")
      .contains("In the kitchen: Ali\u{661} (her husband), Ali\u{6f1} (her daughter).\n")
  })
}

test "a line has up to 512 bytes, and its spacing and its verb's case don't matter" with scenarios {
  with_server(() => {
    gather("novak", ["Ann"])
    longest = "x".repeat(508)
    expect send("Ann", "say {longest}\n").replace(" ", "") == "Annsays:{longest}\n"
    expect send("Ann", "say {longest}x\n") == "Sorry, that line is too long.\n"
    expect send("Ann", "  \t \n") == ""
    expect send("Ann", "SAY  hello \t there\r\n") == "Ann says: hello there\n"
  })
}
