import ./recipe { usual }

expect bake(usual).strengths == [0, 0, 0, 0, 0, 0]
expect bake(usual.changed(:rye, 2).changed(:baking, -1)).strengths == [-7, 8, -12, 0, 5, 15]

test "a longer rise lifts the loaf, until the dough collapses" {
  lively = usual.changed(:starter, 1)
  heights = recipe.notches.map(notch => bake(lively.changed(:rising, notch)).strength(:height))
  expect heights == [-2, 1, 4, -1, -6]
}

// The tips are worded from `effect`, and say that height has exceptions.
test "more of an item does what the tips say" (start: Recipe, item: Item, quality: Quality) {
  if start.notch(item) == 2 { return }
  if quality is :height and item is :water | :starter | :rising { return }

  more = start.changed(item, start.notch(item) + 1)
  gain = bake(more).strength(quality) - bake(start).strength(quality)
  expect gain.sign() == effect(item, quality).sign()
}

// How much taller one more step of an item makes the loaf.
fn lift(start: Recipe, item: Item) -> Int {
  bake(start.changed(item, start.notch(item) + 1)).strength(:height) - bake(start).strength(:height)
}

test "starter and rising make the loaf taller, until together they're too much" (start: Recipe) {
  item = each(Item.starter, Item.rising)
  if start.notch(item) == 2 { return }

  is_too_much = start.notch(:starter) + start.notch(:rising) >= 1
  expect lift(start, item).sign() == if is_too_much { -1 } else { 1 }
}

test "the wetter the dough, the more its height depends on kneading" (start: Recipe) {
  if start.notch(:water) == 2 or start.notch(:kneading) == 2 { return }

  wetter = start.changed(:water, start.notch(:water) + 1)
  expect lift(wetter, :kneading) > lift(start, :kneading) > 0
}
