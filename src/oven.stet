// The invented model of baking. It uses whole numbers and no ports, so the same recipe always bakes
// the same loaf.
import ./recipe { Item, Notch, Recipe }

pub table Quality | high: Str | more: Str  | low: Str | less: Str {
  crust           | "crusty"  | "crustier" | "soft"   | "softer"
  sourness        | "sour"    | "sourer"   | "mild"   | "milder"
  height          | "tall"    | "taller"   | "flat"   | "flatter"
  crumb           | "airy"    | "airier"   | "dense"  | "denser"
  color           | "dark"    | "darker"   | "pale"   | "paler"
  moisture        | "moist"   | "moister"  | "dry"    | "drier"
}

// How much of a quality a loaf has. The usual recipe has 0 of each.
pub type Strength = Int where -50 <= it <= 50

pub type Loaf { strengths: [Strength; 6] }

pub fn Loaf.strength(self, quality: Quality) -> Strength { @strengths[Int(quality)] }

// What one more step of an item adds to each quality, before `height_adjustment`.
pub fn effect(item: Item, quality: Quality) -> Int { effects(item)[Int(quality)] }

table effects(item: Item) -> [Int; 6] {
  //           crust, sourness, height, crumb, color, moisture
  :water    => [-4, 0, 0, 7, 0, 7]
  :rye      => [0, 4, -6, 0, 5, 4]
  :starter  => [0, 5, 4, 0, -4, 0]
  :honey    => [-5, -5, 0, 0, 6, 0]
  :kneading => [4, 0, 6, -6, 0, 0]
  :rising   => [0, 7, 3, 5, 0, 0]
  :baking   => [7, 0, 0, 0, 5, -7]
}

// A dough that ferments too far collapses, and a wet dough gains the most from kneading.
fn height_adjustment(recipe: Recipe) -> Int {
  overproofing = max(recipe.notch(:starter) + recipe.notch(:rising) - 1, 0)
  recipe.notch(:water) * recipe.notch(:kneading) - 8 * overproofing
}

fn strength(recipe: Recipe, quality: Quality) -> Strength {
  total = Item.all.sum(item => effect(item, quality) * recipe.notch(item))
  if quality is :height { total + height_adjustment(recipe) } else { total }
}

pub fn bake(recipe: Recipe) -> Loaf uses nothing {
  claim every quality: Quality { result.strength(quality) == strength(recipe, quality) }

  var loaf = Loaf { strengths: [0; 6] }
  for quality in Quality.all { loaf.strengths[Int(quality)] = strength(recipe, quality) }
  loaf
}

pub proof fn a_change_affects_several_qualities(recipe: Recipe, item: Item, notch: Notch) {
  require notch != recipe.notch(item)

  claim Quality.all.count(
    quality => bake(recipe.changed(item, notch)).strength(quality) != bake(recipe).strength(quality)
  ) >= 2
}
