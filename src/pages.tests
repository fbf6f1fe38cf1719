import ./game { Game }
import ./puzzle

test "the card shows what's legible and her notes, and hides the rest" {
  played = Game(puzzle.deal(1, 3))
  expect smudged_card(played.card(), played.diary) == """
                her card                 loaf 1  allowed amounts
      water     ~~~                      350 g   300 325 350 375 400 g
      rye       ~~~                      100 g   0 50 100 150 200 g
      starter   150 g                    150 g   50 100 150 200 250 g
      honey     ~~~                      20 g    0 10 20 30 40 g
      kneading  ~~~ "less than 10 min!"  5 min   0 5 10 15 20 min
      rising    ~~~                      8 h     4 6 8 10 12 h
      baking    40 min                   40 min  30 35 40 45 50 min
    """
}

test "a player's notes have their memory and their taste of each loaf" {
  var played = Game(puzzle.deal(1, 2))
  played.change(0, :rye, 2)
  expect private_notes(played.memory_of(1), played.diary) == """
    (only you) You remember the moisture: cool and moist to the touch.
    (only you) Loaf 1 is a little too dry.
    (only you) Loaf 2 is just like hers.
    """
}

test card_line {
  :rye, :legible(-1)        => "50 g"
  :rye, :more_than_usual    => `~~~ "more than 100 g!"`
  :rising, :less_than_usual => `~~~ "less than 8 h!"`
  :rye, :smudged            => "~~~"
}

test tip {
  :water    => "airier, moister, softer"
  :rye      => "flatter, darker, sourer, moister"
  :starter  => "sourer, taller, paler"
  :honey    => "darker, softer, milder"
  :kneading => "taller, denser, crustier"
  :rising   => "sourer, airier, taller"
  :baking   => "crustier, drier, darker"
}
