// Plays the clients in a scene, which is a test inside `with_server`. Each connection has a name,
// which is usually its player's, and the first thing that's sent on it opens it.
import unicode
import server/scenarios { close, write_bytes }

// Sends text, and returns what arrives, exactly as it comes. Every row has to fit the screen.
pub fn send_raw(connection: Str, text: Str) -> Text {
  rows = write_bytes(connection, text, 200ms).bytes().utf8_lossy()
  expect rows.lines().all(row => unicode.display_width(row) <= 79)
  rows
}

// Sends text, and returns what arrives, with wrapped lines joined again.
pub fn send(connection: Str, text: Str) -> Text {
  send_raw(connection, text).replace("\n    ", " ")
}

pub fn receive(connection: Str) -> Text { send(connection, "") }

// Passes over all that has arrived on these connections. On a new one, that's the welcome.
pub fn catch_up(connections: [Str]) {
  for name in connections { _ = receive(name) }
}

pub fn hang_up(connections: [Str]) {
  for name in connections { close(name) }
}

pub fn key_in(reply_to_join: Str) -> Text {
  copy reply_to_join.words().last() else panic("no reply")
}

// Has each player join under their own name and catch up, and returns their keys.
pub fn gather(kitchen: Str, names: [Str]) -> ignorable List<Text> {
  keys = names.map(name => key_in(send(name, "join {kitchen} {name}\n")))
  catch_up(names)
  keys
}

// Starts a game of Ann and Ben in novak, and returns their keys.
pub fn start_game() -> ignorable (Text, Text) {
  keys = gather("novak", ["Ann", "Ben"])
  _ = send("Ann", "start\n")
  catch_up(["Ben"])
  (keys[0], keys[1])
}

// These lines bake exactly one loaf, whatever the deal. The first is refused if the last loaf had
// that amount, and otherwise the second is, since the turn is over. The loaf never wins, because no
// puzzle can be won by changing one item.
pub const bake_a_loaf = "change honey 10\nchange honey 30\n"

// Has the players who are present use up their Sundays, and returns the last page.
pub fn lose_game(present: [Str]) -> ignorable Text {
  repeat_to_the_end(present, "compare 1\n{bake_a_loaf}")
}

// Has the players who are present call off their game, and returns the last page.
pub fn call_off(present: [Str]) -> ignorable Text { repeat_to_the_end(present, "stop\n") }

fn repeat_to_the_end(present: [Str], lines: Str) -> Text {
  catch_up(present)  // They may not have read the last game's ending.
  loop {
    for name in present {
      if not send(name, lines).contains("To play again") { continue }
      page = send(name, "diary\n")
      expect page.contains("MARTA'S SUNDAY BREAD")
      return page
    }
  }
}

// What a player who missed the ending is told.
pub fn game_over(last_page: Str) -> Text {
  "That game is over.\n\n{last_page}\nNeed a seat for another game? Type: join KITCHEN NAME\n"
}
