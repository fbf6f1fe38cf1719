import ./puzzle

test "the last page sets the diary beside her card" {
  var played = Game(puzzle.deal(1, 2))
  played.change(0, :rye, 2)
  _ = played.compare(0, 1, "")
  _ = played.compare(1, 1, "Nearly!")
  played.change(1, :starter, -2)
  _ = played.compare(0, 1, "")
  _ = played.compare(1, 2, "")
  played.change(0, :honey, -2)
  for player in [0, 1] { _ = played.compare(player, 3, "") }
  played.change(1, :kneading, -2)

  expect last_page(played, ["Ann", "Ben"]) == """
    OUR BAKING DIARY                                  +---------------------------+
                                                      | MARTA'S SUNDAY BREAD      |
    Before the first Sunday                           |                           |
    Loaf 1. Ann's guess: water 350 g, rye 100 g,      |              hers    ours |
        starter 150 g, honey 20 g, kneading 10 min,   | water*      350 g   350 g |
        rising 4 h, baking 40 min.                    | rye*        200 g   200 g |
                                                      | starter*     50 g    50 g |
    Sunday 1                                          | honey*       20 g     0 g |
    Loaf 2. Ann changed the rye from 100 g to 200 g.  | kneading*   0 min   0 min |
      Ann: flatter than loaf 1, and closer to hers.   | rising        4 h     4 h |
      Ben: moister than loaf 1, and just like         | baking     40 min  40 min |
        hers. "Nearly!"                               |                           |
    Loaf 3. Ben changed the starter from 150 g        | * was smudged             |
        to 50 g.                                      +---------------------------+
      Ann: flatter than loaf 1, and closer to hers.
      Ben: as moist as loaf 2, and just like hers.    WHAT WE REMEMBERED
    Loaf 4. Ann changed the honey from 20 g to 0 g.
      Ann: as tall as loaf 3, and no closer to hers.  Ann, the height: low and
      Ben: as moist as loaf 3, and just like hers.        broad, like a doorstep.
                                                          Ours was just like hers.
    Sunday 2
    Loaf 5. Ben changed the kneading from 10 min      Ben, the moisture: cool
        to 0 min.                                         and moist to the touch.
                                                          Ours was just like hers.
    """
}
