fn sourness_remark(direction: memory.Direction, progress: memory.Progress) -> Text {
  comparison = memory.Comparison { quality: :sourness, direction, progress }
  remark(Remark { player: 0, earlier: 2, comparison, words: "" })
}

test sourness_remark {
  :less, :further   => "milder than loaf 2, and further from hers."
  :same, :no_closer => "as sour as loaf 2, and no closer to hers."
  :more, :closer    => "sourer than loaf 2, and closer to hers."
  :more, :right     => "sourer than loaf 2, and just like hers."
}

expect allowed_amounts(:rising) == "4 6 8 10 12 h"
expect recollection(Memory { quality: :color, score: -15 }) == "as pale as the tablecloth"
expect recollection(Memory { quality: :color, score: 5 }) == "as brown as a chestnut"
expect taste(:sourness, :far_under) == "far too mild"
expect taste(:height, :over) == "a little too tall"
