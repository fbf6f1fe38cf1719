// Tries names from the line that's typed to the seat that's given.
import unicode
import ./command
import ./kitchen { Kitchen }
import ./mail { ClientId, Mail }
import ./testing/characters { every_character }

// Whether each of them gets a place in one kitchen. It mustn't matter whether all but the first
// come as players or as relatives.
fn can_all_sit(names: [Str]) -> Bool {
  can_join = can_all_join(names)
  if names.size > 1 { expect can_invite(names[0], names[1..]) == can_join }
  can_join
}

fn can_invite(host: Str, names: [Str]) -> Bool {
  var family = Kitchen(), sent = Mail()
  some(:join(_, name)) = (command.parse("join novak {host}") catch _ { none }) else return false
  family.join(edit sent, ClientId(0), name, "key")
  for typed in names {
    some(:act(action)) = (command.parse("invite {typed}") catch _ { none }) else return false
    family.act(edit sent, ClientId(0), action, Clock.monotonic(), 0) catch _ { return false }
  }

  true
}

fn can_all_join(names: [Str]) -> Bool {
  var family = Kitchen(), sent = Mail()
  for at, typed in names {
    joining = command.parse("join novak {typed}") catch _ { return false }
    some(:join(_, name)) = joining else return false
    family.join(edit sent, ClientId(at), name, "key") catch _ { return false }
  }

  true
}

test "no invisible character makes a name, or makes one name into another" {
  for c in every_character() {
    if unicode.char_width(c) == 0 or unicode.is_default_ignorable(c) {
      expect not can_all_sit(["{c}"])
      expect not can_all_sit(["Ann", "{c}Ann"])
    }

    // An accent has no width either, but it can be seen on a letter.
    if unicode.is_default_ignorable(c) {
      expect not can_all_sit(["Ann", "A{c}nn"]) and not can_all_sit(["Ann{c}", "Ann"])
      expect not can_all_sit(["Zoë", "Zoe{c}\u{308}"])
    }
  }
}

test "no other form or case of a letter makes one name into another" {
  for c in every_character() {
    for plain in [unicode.nfkc("{c}"), unicode.name_key("{c}")] {
      if plain != "{c}" { expect not can_all_sit(["A{plain}", "A{c}"]) }
    }
  }
}

test "names that people really have can share a kitchen" {
  expect can_all_sit(["Zoe", "Zoë", "Ann", "Anna", "Ann2", "2"])
  expect can_all_sit(["कमल", "कमला", "น้ำ", "민준", "مريم", "葛\u{e0100}城"])
}

// Whether this can be a new name, which has to be the same for a player, a relative and a kitchen.
fn is_name(typed: Str) -> Bool {
  answers = ["join novak {typed}", "invite {typed}", "join {typed} Ann"].map(line => {
    (command.parse(line) catch _ { none }) is not none
  })

  expect answers.all(answer => answer == answers[0])
  answers[0]
}

test "a name has room for just 12 of any letter or digit, and 12 of any mark or joiner besides" {
  for c in every_character() {
    // A space ends the name, and a few characters compose with themselves, so that two count as
    // one.
    if c.is_space() or unicode.nfc("{c}{c}").char_count() < 2 { continue }

    kind = unicode.category(c).label
    is_letter = kind.starts_with("L") or kind == "Nd"
    is_mark = kind.starts_with("M") or c is '\u{200c}' | '\u{200d}'
    (twelve, thirteen) = ("{c}".repeat(12), "{c}".repeat(13))
    expect is_name("家{c}") == (is_letter or is_mark)
    if is_letter {
      expect is_name("家{"{c}".repeat(11)}{"\u{93f}".repeat(12)}") and not is_name("家{twelve}")
      expect is_name(twelve) == (unicode.char_width(c) > 0 and not unicode.is_default_ignorable(c))
    } else if is_mark {
      expect is_name("家{c}".repeat(12)) and not is_name("家{thirteen}")
    }
  }
}

test "a name may be typed with its accents apart" {
  expect is_name(unicode.nfd(each("ệ", "민").repeat(12)))
}

test "a name within the limits isn't refused because composing it adds marks" {
  expect is_name(each("\u{f40}\u{f73}", "\u{958}\u{93f}").repeat(12))
}
