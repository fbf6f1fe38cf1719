# The Way She Made It

A cooperative deduction game, played over TCP. A family rebuilds a lost bread recipe, and each
person remembers only one quality of the loaf.
