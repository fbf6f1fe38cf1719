import ./puzzle

test "the last page sets the diary beside her card" {
  var played = Game(puzzle.deal(1, 2))
  played.change(0, :baking, -2)
  _ = played.compare(0, 1, "Nearly!")
  _ = played.compare(1, 1, "")
  played.change(1, :kneading, 1)
  expect last_page(played, ["Ann", "Ben"]) == """
    OUR BAKING DIARY                                  +---------------------------+
                                                      | MARTA'S SUNDAY BREAD      |
    Before the first Sunday                           |                           |
    Loaf 1. Ann's guess: water 375 g, rye 100 g,      |              hers    ours |
        starter 150 g, honey 10 g, kneading 10 min,   | water       375 g   375 g |
        rising 4 h, baking 40 min.                    | rye*        100 g   100 g |
                                                      | starter*    150 g   150 g |
    Sunday 1                                          | honey        10 g    10 g |
    Loaf 2. Ann changed the baking from 40 min        | kneading*  15 min  15 min |
        to 30 min.                                    | rising        4 h     4 h |
      Ann: moister than loaf 1, and just like         | baking*    30 min  30 min |
        hers. "Nearly!"                               |                           |
      Ben: softer than loaf 1, and closer to hers.    | * was smudged             |
    Loaf 3. Ben changed the kneading from 10 min      +---------------------------+
        to 15 min.
                                                      WHAT WE REMEMBERED

                                                      Ann, the moisture: it
                                                          clung to the knife. Ours
                                                          was just like hers.

                                                      Ben, the crust: thin and
                                                          tender. Ours was just
                                                          like hers.
    """
}
