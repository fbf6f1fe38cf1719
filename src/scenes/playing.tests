// Starting a game, and baking, comparing and skipping in it.
import tasks
import unicode
import server/scenarios { close, wait }
import /src/main { with_server }
import /src/testing/clients { bake_a_loaf, gather, receive, send, send_raw, start_game }

test "the first game in README.md reaches its last page, whichever `change` the deal refuses"
    with scenarios {
  with_server(() => {
    var refused = Set<Int>()
    while refused.size < 2 { refused.add(play_first_game()) }
  })
}

// Returns the baking time that was refused.
fn play_first_game() -> Int {
  gather("novak", ["Ann"])
  expect send("Ann", "invite Vera\nstart\n").ends_with("Your turn. Type: change ITEM AMOUNT\n")

  (short, long) = (send("Ann", "change baking 30\n"), send("Ann", "change baking 50\n"))
  was_short = short == "Sorry, the last loaf already had that amount.\n"
  if was_short {
    expect long.contains("to 50 min, and bakes loaf 2.")
  } else {
    expect short.contains("to 30 min, and bakes loaf 2.")
    expect long == "Sorry, everyone has to compare this loaf before the next is baked.\n"
  }

  expect send("Ann", "compare 1\n").starts_with("Ann: It's ")
  expect send("Ann", "ask Vera 1\n").contains("\nVera writes: Loaf 2 is ")
  expect send("Ann", "stop\n").contains("MARTA'S SUNDAY BREAD")
  expect send("Ann", "quit\n") == "Goodbye.\n"
  close("Ann")
  if was_short { 30 } else { 50 }
}

test "talk that lacks its `say` doesn't start the game without the rest" with scenarios {
  with_server(() => {
    gather("novak", ["Ann", "Ben"])
    expect send("Ann", "start when Cy gets here\n").starts_with("Sorry, ")
    expect send("Cy", "join novak Cy\n").contains("Cy comes in.")
  })
}

test "two who start at once get one game, and a memory each" with scenarios {
  with_server(() => {
    gather("novak", ["Ann"])
    expect send("Ann", "start\n").contains("it takes at least 2")
    expect send("Ann", "card\n").contains("the baking hasn't begun")
    gather("novak", ["Ben"])

    replies = simulate(only: [], () => tasks.map(["Ann", "Ben"], name => send(name, "start\n")))
    expect replies.count(reply => reply.contains("in the middle of a game")) == 1
    expect replies.all(reply => reply.count("(only you) You remember") == 1)

    card = send("Ann", "card\n")
    expect card.replace("Your turn. Type: change ITEM AMOUNT", "It's Ann's turn.")
      == send("Ben", "card\n")
    expect send("Ann", "memory\n") != send("Ben", "memory\n")
    expect receive("Ann") == ""
    expect send("Cy", "join novak Cy\n").contains("a game is going on in that kitchen")
  })
}

test "each game is dealt afresh, so one game's ending doesn't give away the next" with scenarios {
  with_server(() => {
    var cards = Set<Text>()
    for kitchen in ["a", "b", "c", "d"] {
      gather(kitchen, ["{kitchen}1", "{kitchen}2"])
      _ = send("{kitchen}1", "start\n")
      cards.add(send("{kitchen}1", "card\n"))
    }

    expect cards.size == 4
  })
}

test "two who bake at once use up one turn" with scenarios {
  with_server(() => {
    start_game()
    replies = simulate(only: [], () => tasks.map(["Ann", "Ben"], name => send(name, bake_a_loaf)))
    expect replies.all(reply => reply.count("Ann changes the honey") == 1)
    expect not send("Ann", "diary\n").contains("Loaf 3")
    expect send("Ben", bake_a_loaf).contains("Sorry, everyone has to compare this loaf")
  })
}

test "a silent baker can be skipped after two minutes, and only once" with scenarios {
  with_server(() => {
    start_game()
    wait(110s, jumps: 2)
    expect send("Ben", "skip\n").starts_with("Sorry, give them another ")
    wait(10s, jumps: 2)
    replies = simulate(only: [], () => tasks.map(["Ann", "Ben"], name => send(name, "skip\n")))
    expect replies.all(reply => reply.count("won't wait any longer for Ann.") == 1)
    expect replies.count(reply => reply.contains("Sorry, give them another ")) == 1
    expect send("Ann", "card\n").ends_with("It's Ben's turn.\n")
  })
}

test "up to 40 characters of a player's own words are kept whole, however wide" with scenarios {
  own_words = each(
    "おばあちゃんのパンにだいぶ近づいてきたと思う",
    "🍞".repeat(21),
    "あ".repeat(40),
    "🍞".repeat(40),
  )
  with_server(() => {
    start_game()
    _ = send("Ann", bake_a_loaf)
    for character in ["あ", "🍞", "x"] {
      expect send("Ann", "compare 1 {character.repeat(41)}\n")
        == "Sorry, keep it brief: 40 characters at most.\n"
    }

    for line in ["compare 1 {own_words}\n", "diary\n"] {
      expect send("Ann", line).replace(" ", "").contains("\"{own_words}\"")
    }

    for name in ["Ben", "Ann"] { _ = send(name, "stop\n") }
    rows = send_raw("Ann", "diary\n").lines()
    left = rows.map(row => unicode.truncate(row, 50, "")).join("")
    expect left.replace(" ", "").contains("\"{own_words}\"")
  })
}

test "six who lose get thirteen scores in rows that fit, and none in their next game"
    with scenarios {
  stem = each("Maximiliane", "家".repeat(11))
  names = ["A", "B", "C", "D", "E", "F"].map(last => "{stem}{last}")
  with_server(() => {
    gather("novak", names.map(name => name[..]))
    _ = send(names[0], "start\n")
    for turn in 0..12 {
      if turn > 0 {
        for name in names { _ = send(name, "compare 1\n") }
      }

      _ = send(names[turn % 6], bake_a_loaf)
    }

    ending = receive(names[0])
    page = send(names[0], "diary\n")
    expect ending.contains("The Sundays have run out") and ending.contains(page)
    scores = page.lines().filter_map(row => row.strip_prefix("  Just like hers for "))
    expect scores.size == 13 and scores.all(score => score[1..].starts_with(" of 6."))

    _ = send(names[0], "start\n")
    fresh = send(names[0], "diary\n")
    expect fresh.starts_with("OUR BAKING DIARY\n") and not fresh.contains("like hers")
  })
}
