import ./memory { Comparison, Direction, Progress }

fn sourness_remark(direction: Direction, progress: Progress) -> Text {
  comparison = Comparison { quality: :sourness, direction, progress }
  remark(Remark { speaker: 0, earlier: 2, comparison, words: "" })
}

test sourness_remark {
  :less, :further   => "milder than loaf 2, and further from hers."
  :same, :no_closer => "as sour as loaf 2, and no closer to hers."
  :more, :closer    => "sourer than loaf 2, and closer to hers."
  :more, :right     => "sourer than loaf 2, and just like hers."
}

expect allowed_amounts(:rising) == "4 6 8 10 12 h"
expect recollection(Memory { quality: :color, strength: -15 }) == "as pale as the tablecloth"
expect recollection(Memory { quality: :color, strength: 5 }) == "as brown as a chestnut"
expect taste(:sourness, :far_under) == "far too mild"
expect taste(:height, :over) == "a little too tall"

// The tests below spell out every word that a player can be told about a quality.

fn tastes(quality: Quality) -> Text {
  [Taste.far_under, :under, :over, :far_over].map(verdict => taste(quality, verdict)).join(", ")
}

test tastes {
  :crust    => "far too soft, a little too soft, a little too crusty, far too crusty"
  :sourness => "far too mild, a little too mild, a little too sour, far too sour"
  :height   => "far too flat, a little too flat, a little too tall, far too tall"
  :crumb    => "far too dense, a little too dense, a little too airy, far too airy"
  :color    => "far too pale, a little too pale, a little too dark, far too dark"
  :moisture => "far too dry, a little too dry, a little too moist, far too moist"
}

expect taste(each(Quality.all), :right) == "just like hers"

test "every comparison has its own words" {
  (quality, less, same, more) = each(
    (Quality.crust, "softer than", "as crusty as", "crustier than"),
    (Quality.sourness, "milder than", "as sour as", "sourer than"),
    (Quality.height, "flatter than", "as tall as", "taller than"),
    (Quality.crumb, "denser than", "as airy as", "airier than"),
    (Quality.color, "paler than", "as dark as", "darker than"),
    (Quality.moisture, "drier than", "as moist as", "moister than"),
  )
  (direction, opening) =
    each((Direction.less, less), (Direction.same, same), (Direction.more, more))
  (progress, closing) = each(
    (Progress.right, "just like hers"),
    (Progress.closer, "closer to hers"),
    (Progress.no_closer, "no closer to hers"),
    (Progress.further, "further from hers"),
  )

  comparison = Comparison { quality, direction, progress }
  expect remark(Remark { speaker: 1, earlier: 11, comparison, words: "" })
    == "{opening} loaf 11, and {closing}."
  expect remark(Remark { speaker: 1, earlier: 3, comparison, words: "Oh!" })
    == "{opening} loaf 3, and {closing}. \"Oh!\""
}

// Returns each recollection after the strength at which it begins.
fn recollections_by_strength(quality: Quality) -> Text {
  var lines = List<Text>(), previous = ""
  for strength in -50..=50 {
    words = recollection(Memory { quality, strength })
    if words != previous { lines.push("{strength}: {words}") }
    previous = words
  }

  lines.join("\n")
}

test "recollections run from the least of a quality to the most" {
  expect recollections_by_strength(:crust) == """
    -50: so soft that it tore without a sound
    -14: thin and tender
    -4: firm, with a little give
    5: it crackled as it cooled
    15: so thick that it took the big knife
    """
  expect recollections_by_strength(:sourness) == """
    -50: almost as sweet as cake
    -14: mild enough for the children
    -4: a quiet tang, once you'd swallowed
    5: sharp enough to stand up to cheese
    15: it made visitors blink
    """
  expect recollections_by_strength(:height) == """
    -50: low and broad, like a doorstep
    -14: it never quite reached the rim of the tin
    -4: level with the rim of the tin
    5: a proud dome above the tin
    15: the slices stuck out of the toaster
    """
  expect recollections_by_strength(:crumb) == """
    -50: so close that you could slice it like ham
    -14: fine and even, made for sandwiches
    -4: small holes, with a big one now and then
    5: open enough to hold pools of butter
    15: the jam fell straight through
    """
  expect recollections_by_strength(:color) == """
    -50: as pale as the tablecloth
    -14: the color of straw
    -4: gold, like her wedding ring
    5: as brown as a chestnut
    15: so dark that guests thought she'd burned it
    """
  expect recollections_by_strength(:moisture) == """
    -50: dry, and meant for dipping in soup
    -14: it left crumbs all over the table
    -4: just right until Tuesday
    5: cool and moist to the touch
    15: it clung to the knife
    """
}
