import ./puzzle

test "the last page sets the diary beside her card" {
  var played = Game(puzzle.deal(1, 2))
  played.change(0, :rye, 2)
  _ = played.compare(0, 1, "")
  _ = played.compare(1, 1, "Nearly!")
  played.change(1, :starter, -2)
  _ = played.compare(0, 1, "")
  _ = played.compare(1, 2, "")
  played.change(0, :honey, -2)
  for player in [0, 1] { _ = played.compare(player, 3, "") }
  played.change(1, :kneading, -2)

  expect last_page(played, ["Ann", "Ben"]) == """
    OUR BAKING DIARY                                  +---------------------------+
                                                      | MARTA'S SUNDAY BREAD      |
    Before the first Sunday                           |                           |
    Loaf 1. Ann's guess: water 350 g, rye 100 g,      |              hers    ours |
        starter 150 g, honey 20 g, kneading 10 min,   | water*      350 g   350 g |
        rising 4 h, baking 40 min.                    | rye*        200 g   200 g |
                                                      | starter*     50 g    50 g |
    Sunday 1                                          | honey*       20 g     0 g |
    Loaf 2. Ann changed the rye from 100 g to 200 g.  | kneading*   0 min   0 min |
      Ann: flatter than loaf 1, and closer to hers.   | rising        4 h     4 h |
      Ben: moister than loaf 1, and just like         | baking     40 min  40 min |
        hers. "Nearly!"                               |                           |
    Loaf 3. Ben changed the starter from 150 g        | * was smudged             |
        to 50 g.                                      +---------------------------+
      Ann: flatter than loaf 1, and closer to hers.
      Ben: as moist as loaf 2, and just like hers.    WHAT WE REMEMBERED
    Loaf 4. Ann changed the honey from 20 g to 0 g.
      Ann: as tall as loaf 3, and no closer to hers.  Ann, the height: low and
      Ben: as moist as loaf 3, and just like hers.        broad, like a doorstep.
                                                          Ours was just like hers.
    Sunday 2
    Loaf 5. Ben changed the kneading from 10 min      Ben, the moisture: cool
        to 0 min.                                         and moist to the touch.
                                                          Ours was just like hers.
    """
}

test "the last page has the relatives' letters, and their memories after the players'" {
  var played = Game(puzzle.deal(1, 3), relative_count: 2)
  played.change(0, :baking, -1)
  _ = played.ask(2, 1)
  _ = played.compare(0, 1, "")
  _ = played.ask(1, 1)
  played.call_off()

  expect last_page(played, ["Ann", "Vera", "Otto"]) == """
    OUR BAKING DIARY                                  +---------------------------+
                                                      | MARTA'S SUNDAY BREAD      |
    Before the first Sunday                           |                           |
    Loaf 1. Ann's guess: water 350 g, rye 100 g,      |              hers    ours |
        starter 150 g, honey 20 g, kneading 5 min,    | water*      400 g   350 g |
        rising 8 h, baking 40 min.                    | rye*          0 g   100 g |
      Vera writes: Loaf 1 is far too dark.            | starter     150 g   150 g |
      Otto writes: Loaf 1 is just like hers.          | honey*        0 g    20 g |
                                                      | kneading*   0 min   5 min |
    Sunday 1                                          | rising*       8 h     8 h |
    Loaf 2. Ann changed the baking from 40 min        | baking     40 min  35 min |
        to 35 min.                                    |                           |
      Otto writes: Loaf 2 is softer than loaf 1,      | * was smudged             |
        and further from hers.                        +---------------------------+
      Ann: moister than loaf 1, and just like hers.
      Vera writes: Loaf 2 is paler than loaf 1,       WHAT WE REMEMBERED
        and closer to hers.
                                                      Ann, the moisture: cool
                                                          and moist to the touch.
                                                          Ours was just like hers.

                                                      Vera, the color: as pale
                                                          as the tablecloth. Ours
                                                          was far too dark.

                                                      Otto, the crust: thin and
                                                          tender. Ours was a little
                                                          too soft.
    """
}
