import ./command
import ./puzzle

test "the last page sets the diary beside her card" {
  var played = Game(puzzle.deal(1, 2))
  played.change(0, :rye, 2)
  _ = played.compare(0, 1, "")
  _ = played.compare(1, 1, "Nearly!")
  played.change(1, :starter, -2)
  _ = played.compare(0, 1, "")
  _ = played.compare(1, 2, "")
  played.change(0, :honey, -2)
  for player in [0, 1] { _ = played.compare(player, 3, "") }
  played.change(1, :kneading, -2)

  expect last_page(played, ["Ann", "Ben"]) == """
    OUR BAKING DIARY                                  +---------------------------+
                                                      | MARTA'S SUNDAY BREAD      |
    Before the first Sunday                           |                           |
    Loaf 1. Ann's guess: water 350 g, rye 100 g,      |              hers    ours |
        starter 150 g, honey 20 g, kneading 10 min,   | water*      350 g   350 g |
        rising 4 h, baking 40 min.                    | rye*        200 g   200 g |
      Just like hers for 0 of 2.                      | starter*     50 g    50 g |
                                                      | honey*       20 g     0 g |
    Sunday 1                                          | kneading*   0 min   0 min |
    Loaf 2. Ann changed the rye from 100 g to 200 g.  | rising        4 h     4 h |
      Ann: flatter than loaf 1, and closer to hers.   | baking     40 min  40 min |
      Ben: moister than loaf 1, and just like         |                           |
        hers. "Nearly!"                               | * was smudged             |
      Just like hers for 1 of 2.                      +---------------------------+
    Loaf 3. Ben changed the starter from 150 g
        to 50 g.                                      WHAT WE REMEMBERED
      Ann: flatter than loaf 1, and closer to hers.
      Ben: as moist as loaf 2, and just like hers.    Ann, the height: low and
      Just like hers for 1 of 2.                          broad, like a doorstep.
    Loaf 4. Ann changed the honey from 20 g to 0 g.       Ours was just like hers.
      Ann: as tall as loaf 3, and no closer to hers.
      Ben: as moist as loaf 3, and just like hers.    Ben, the moisture: cool
      Just like hers for 1 of 2.                          and moist to the touch.
                                                          Ours was just like hers.
    Sunday 2
    Loaf 5. Ben changed the kneading from 10 min
        to 0 min.
      Just like hers for 2 of 2.

    Our best: loaf 5, just like hers for 2 of 2.
    """
}

test "the last page has the relatives' letters, and their memories after the players'" {
  var played = Game(puzzle.deal(1, 3), relative_count: 2)
  played.change(0, :baking, -1)
  _ = played.ask(2, 1)
  _ = played.compare(0, 1, "")
  _ = played.ask(1, 1)
  played.call_off()

  expect last_page(played, ["Ann", "Vera", "Otto"]) == """
    OUR BAKING DIARY                                  +---------------------------+
                                                      | MARTA'S SUNDAY BREAD      |
    Before the first Sunday                           |                           |
    Loaf 1. Ann's guess: water 350 g, rye 100 g,      |              hers    ours |
        starter 150 g, honey 20 g, kneading 5 min,    | water*      400 g   350 g |
        rising 8 h, baking 40 min.                    | rye*          0 g   100 g |
      Vera writes: Loaf 1 is far too dark.            | starter     150 g   150 g |
      Otto writes: Loaf 1 is just like hers.          | honey*        0 g    20 g |
      Just like hers for 1 of 3.                      | kneading*   0 min   5 min |
                                                      | rising*       8 h     8 h |
    Sunday 1                                          | baking     40 min  35 min |
    Loaf 2. Ann changed the baking from 40 min        |                           |
        to 35 min.                                    | * was smudged             |
      Otto writes: Loaf 2 is softer than loaf 1,      +---------------------------+
        and further from hers.
      Ann: moister than loaf 1, and just like hers.   WHAT WE REMEMBERED
      Vera writes: Loaf 2 is paler than loaf 1,
        and closer to hers.                           Ann, the moisture: cool
      Just like hers for 1 of 3.                          and moist to the touch.
                                                          Ours was just like hers.
    Our best: loaf 2, just like hers for 1 of 3.
                                                      Vera, the color: as pale
                                                          as the tablecloth. Ours
                                                          was far too dark.

                                                      Otto, the crust: thin and
                                                          tender. Ours was a little
                                                          too soft.
    """
}

// Most of these aren't one column wide, and some join up with their neighbors.
table Piece   | text: Str {
  letter      | "x"
  space       | " "
  wide        | "あ"
  bread       | "🍞"
  accent      | "\u{301}"
  vowel_sign  | "\u{93e}"
  number_sign | "\u{600}"
  heart       | "\u{2764}\u{fe0f}"
  selector    | "\u{fe0f}"
  keycap      | "1\u{fe0f}\u{20e3}"
  thumb       | "\u{1f44d}\u{1f3fd}"
  skin_tone   | "\u{1f3fd}"
  flag_letter | "\u{1f1e8}"
  joined      | "\u{1f469}\u{200d}"
}

type RunLength = Int where 1 <= it <= 40

test "any 40 characters are whole on the last page, and leave her card in line" (
  runs: [(Piece, RunLength); 4],
) {
  typed = runs.map(((piece, length)) => piece.text.repeat(length)).join("").char_list()
  line = "compare 1 {typed.first_items(40).map(c => "{c}").join("")}"
  some(:act(:compare(_, words))) = command.parse(line) else panic("no comparison")
  names: List<Text> = ["Ann", each("Ben", "家ि".repeat(12))]
  var played = Game(puzzle.deal(1, 2))
  played.change(0, :rye, 2)
  for player in [0, 1] { _ = played.compare(player, 1, words) }
  played.call_off()

  right = original_card(played) + layout.wrap(memories(played, names), card_width)
  var written = ""
  for at, row in layout.for_screen(last_page(played, names)).lines() {
    beside = right.get(at) else ""
    left = row.strip_suffix(beside) else panic("the row lacks its right half")
    width = unicode.display_width(left)
    expect unicode.display_width(row) <= 79 and if beside == "" { width <= 50 } else { width == 50 }
    written.add(left.replace(" ", ""))
  }

  expect words == "" or written.count("hers.\"{words.replace(" ", "")}\"") == 2
}
