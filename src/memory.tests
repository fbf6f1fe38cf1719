import ./recipe { Notch, usual }

// Each step of rising adds 7 to the sourness.
fn risen(notch: Notch) -> Loaf { oven.bake(usual.changed(:rising, notch)) }

fn sourness(strength: Strength) -> Memory { Memory { quality: :sourness, strength } }

fn taste_of_usual(remembered: Strength) -> Taste { sourness(remembered).taste(risen(0)) }

test taste_of_usual {
  11  => :far_under
  10  => :under
  4   => :under
  3   => :right
  -3  => :right
  -4  => :over
  -10 => :over
  -11 => :far_over
}

fn compared(remembered: Strength, now: Notch, before: Notch) -> (Direction, Progress) {
  comparison = sourness(remembered).compare(risen(now), risen(before))
  (comparison.direction, comparison.progress)
}

test compared {
  14, 1, 0  => (:more, :closer)
  14, 2, 0  => (:more, :right)
  14, -1, 0 => (:less, :further)
  14, 0, 0  => (:same, :no_closer)
  14, 2, 2  => (:same, :right)
  7, 2, 0   => (:more, :no_closer)
  -1, 1, -1 => (:more, :further)
}
