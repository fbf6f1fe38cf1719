// The ingredients and timings of a recipe, and the amounts that are allowed.

// Each item has five allowed amounts: its usual one, and two steps to either side.
pub table Item | usual: Int | step: Int | unit: Str {
  water        | 350        | 25        | "g"
  rye          | 100        | 50        | "g"
  starter      | 150        | 50        | "g"
  honey        | 20         | 10        | "g"
  kneading     | 10         | 5         | "min"
  rising       | 8          | 2         | "h"
  baking       | 40         | 5         | "min"
}

// An amount, as a number of steps from the usual one. So a recipe can only hold allowed amounts.
pub type Notch = Int where -2 <= it <= 2

pub const notches: [Notch; 5] = [-2, -1, 0, 1, 2]

pub fn Item.amount(self, notch: Notch) -> Int { @usual + @step * notch }

// Returns none if the amount isn't allowed.
pub fn Item.notch_for(self, amount: Int) -> Notch? {
  claim every notch: Notch { (result == notch) == (@amount(notch) == amount) }

  for notch in notches {
    if @amount(notch) == amount { return notch }
  }

  none
}

pub type Recipe { notches: [Notch; 7] }

pub const usual: Recipe = Recipe { notches: [0; 7] }

pub fn Recipe.notch(self, item: Item) -> Notch { @notches[Int(item)] }

pub fn Recipe.changed(self, item: Item, notch: Notch) -> Recipe {
  claim result.notch(item) == notch
  claim every other: Item {
    if other != item { result.notch(other) == @notch(other) }
  }

  var changed = copy self
  changed.notches[Int(item)] = notch
  changed
}

expect Item.water.notch_for(300) == -2
expect Item.water.notch_for(310) is none
expect Item.rye.notch_for(250) is none
expect Item.all.all(item => item.amount(-2) >= 0)
