// Plays the longest games on the built server, over real sockets. Each of the rounds that `main`
// lists has a hundred families of six at once, with the longest names and words.
// PROGRAM is the server's path, and PORT is a free port.
import exec
import net
import settings
import unicode
import unix

const kitchen_count = 100
const family_size = 6

// Just one of these goes through, whatever the deal, and no puzzle can be won with one item.
const bake_a_loaf = "change honey 10\nchange honey 30"

type Player { socket: net.Conn, unread: List<u8> = [], rejoin_line: Text = "" }

fn Player.send(self, line: Str) { @socket.add("{line}\n".bytes) }

// Returns all that has arrived up to the marker.
fn Player.read_until(edit self, marker: Str) -> Text {
  loop {
    if @unread.find_bytes(marker) is some(at) {
      text = @unread[..at].utf8_lossy()
      @unread.remove_range(0, at + marker.size)
      return text
    }

    @unread.extend(@socket.next() else panic("the connection ended before: {marker}"))
  }
}

// Each character of the wide one takes two columns, and all but its digit take four bytes.
fn name_of(number: Int, is_wide: Bool) -> Text {
  if not is_wide { return "Maximiliane{number}" }
  "{"𠮷\u{16ff0}".repeat(11)}{"０１２３４５".char_list()[number]}\u{16ff0}"
}

fn gather(
  port: net.Port,
  kitchen: Int,
  relative_count: Int = 0,
  is_wide: Bool = false,
) -> List<Player> {
  var family = List<Player>()
  for number in 0..family_size - relative_count {
    var player = Player { socket: net.connect("127.0.0.1", port) }
    player.send("join kitchen{kitchen} {name_of(number, is_wide)}")
    _ = player.read_until("rejoin kitchen{kitchen}")
    player.rejoin_line = "rejoin kitchen{kitchen}{player.read_until("\n")}"
    family.push(player)
  }

  for number in family.size..family_size { family[0].send("invite Maximiliane{number}") }
  family[0].send("start")
  family
}

fn play_turn(edit family: List<Player>, loaf: Int, character: Str = "é") {
  edit baker = family[(loaf - 2) % family.size]
  _ = baker.read_until("Your turn.")
  baker.send(bake_a_loaf)

  for edit player in family {
    _ = player.read_until("(only you) Loaf {loaf} is")
    if loaf < 13 { player.send("compare {loaf - 1} {character.repeat(40)}") }
  }
}

fn ask_relatives(family: [Player], loaf: Int) {
  // The next baker asks, so that the questions come before the next loaf.
  for number in family.size..family_size {
    family[(loaf - 1) % family.size].send("ask Maximiliane{number} 1")
  }
}

// This is the longest diary that there can be during a game. Only loaf 1 has no score.
fn check_diary(edit player: Player) {
  player.send("diary\nsay done")
  page = player.read_until("says: done")
  if page.count("\n  Just like hers for ") != 11 { panic("the diary lacks a score") }
  if page.lines().any(line => line.char_count() > 79) { panic("a line is too wide") }
}

fn call_off(edit family: List<Player>) {
  _ = family[11 % family.size].read_until("Your turn.")  // By then, everyone has compared.
  check_diary(edit family[0])
  for player in family { player.send("stop") }

  // This passes over the latest comparisons, so that only those in the diary are counted.
  for edit player in family { _ = player.read_until("asks to call off") }
}

fn check_ending(edit player: Player, verdict: Str, loaf_count: Int, relative_count: Int = 0) {
  player_count = family_size - relative_count
  ending = player.read_until("To play again")
  if not ending.contains(verdict) { panic("the ending lacks: {verdict}") }
  if not ending.contains("MARTA'S SUNDAY BREAD") { panic("her card is missing") }
  if ending.count("é".repeat(40)) != 11 * player_count { panic("the diary lacks a player's words") }
  if ending.count(" writes: ") != 5 * relative_count { panic("the diary lacks a letter") }
  if ending.count("\n  Just like hers for ") != loaf_count { panic("the diary lacks a score") }
  if ending.lines().any(line => line.char_count() > 79) { panic("a line is too wide") }
}

// Six players bake all thirteen loaves. Returns the families, who are still in their kitchens.
fn play_and_lose(port: net.Port) -> List<List<Player>> {
  var families = List<List<Player>>()
  for kitchen in 0..kitchen_count { families.push(gather(port, kitchen)) }
  for loaf in 2..=13 {
    for edit family in families { play_turn(edit family, loaf) }
  }

  for edit family in families {
    for edit player in family { check_ending(edit player, "The Sundays have run out", 13) }
  }

  families
}

// The same players start another game, and call it off just before its last loaf.
fn play_again_and_call_off(edit families: List<List<Player>>) {
  for family in families { family[0].send("start") }
  for loaf in 2..=12 {
    for edit family in families { play_turn(edit family, loaf) }
  }

  for edit family in families {
    call_off(edit family)
    for edit player in family {
      check_ending(edit player, "You have called off the game", 12)
    }
  }
}

// One to five of each family are relatives, who are asked for every letter that they can write.
fn play_with_relatives(port: net.Port) {
  var families = List<List<Player>>()
  for at in 0..kitchen_count { families.push(gather(port, kitchen_count + at, 1 + at % 5)) }
  for loaf in 2..=13 {
    for edit family in families {
      play_turn(edit family, loaf)
      if loaf % 3 == 2 { ask_relatives(family, loaf) }
    }
  }

  for edit family in families {
    relative_count = family_size - family.size
    for edit player in family {
      check_ending(edit player, "The Sundays have run out", 13, relative_count)
    }
  }
}

fn check_wide_page(page: Str) {
  if page.count("🍞") != 11 * family_size * 40 { panic("the diary lacks part of a player's words") }
  if page.lines().any(line => unicode.display_width(line) > 79) { panic("a line is too wide") }
  card_rows = page.lines().filter(line => line.ends_with(" |") or line.ends_with("-+"))
  if card_rows.count(line => unicode.display_width(line) == 79) != 14 {
    panic("her card is out of line")
  }
}

// The names and words are the widest there can be, and one of each family misses the ending.
fn play_widest(port: net.Port) {
  var families = List<List<Player>>()
  for at in 0..kitchen_count {
    families.push(gather(port, 2 * kitchen_count + at, is_wide: true))
  }

  for loaf in 2..=12 {
    for edit family in families { play_turn(edit family, loaf, "🍞") }
  }

  for edit family in families {
    // The first player leaves once everyone has compared, and the last one bakes the last loaf.
    _ = family[0].read_until("loaf 13 of 13.")
    family[0].send("quit")
    _ = family[5].read_until("home.")
    family[5].send(bake_a_loaf)
    for edit player in family[1..] {
      _ = player.read_until("The Sundays have run out")
      check_wide_page(player.read_until("To play again"))
    }

    var returning = Player { socket: net.connect("127.0.0.1", port) }
    returning.send(family[0].rejoin_line)
    _ = returning.read_until("That game is over.")
    check_wide_page(returning.read_until("Type: join"))
  }
}

fn main() {
  program = Env.get("PROGRAM") else panic("PROGRAM isn't set")
  port = settings.port("PORT") else panic("PORT isn't set")
  command = exec.any_program(program, ["--listen", "127.0.0.1:{port}"])
  :started(server) = exec.start(command, exec.Start { output: :pipe, error: :inherit })
    else panic("the server didn't start")
  if Exec.stream(server, :output)?.next() is none { panic("the server didn't start") }

  var families = play_and_lose(port)
  play_again_and_call_off(edit families)
  play_with_relatives(port)
  play_widest(port)

  // On Windows, :term is a kill.
  stopped = exec.stop(server, :term, 10s)
  if stopped is not :exited(0) and Process.system() is not :windows {
    panic("the server didn't stop cleanly")
  }
}
