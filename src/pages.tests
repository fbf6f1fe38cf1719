import ./puzzle

test "the card shows what's legible and her notes, and hides the rest" {
  expect smudged_card(Game(puzzle.deal(3, 2))) == """
                her card                loaf 1  allowed amounts
      water     ~~~                     350 g   300 325 350 375 400 g
      rye       ~~~ "more than 100 g!"  150 g   0 50 100 150 200 g
      starter   50 g                    50 g    50 100 150 200 250 g
      honey     20 g                    20 g    0 10 20 30 40 g
      kneading  ~~~                     10 min  0 5 10 15 20 min
      rising    12 h                    12 h    4 6 8 10 12 h
      baking    ~~~                     40 min  30 35 40 45 50 min
    """
}

test "a player's notes have their memory and their taste of each loaf" {
  var played = Game(puzzle.deal(1, 2))
  played.change(0, :baking, -2)
  expect private_notes(played, 0) == """
    (only you) You remember the moisture: it clung to the knife.
    (only you) Loaf 1 is far too dry.
    (only you) Loaf 2 is just like hers.
    """
}

test card_line {
  :rye, :legible(-1)        => "50 g"
  :rye, :more_than_usual    => `~~~ "more than 100 g!"`
  :rising, :less_than_usual => `~~~ "less than 8 h!"`
  :rye, :smudged            => "~~~"
}
