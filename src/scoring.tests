test best {
  []                 => none
  [none, none]       => none
  [0, none, 0]       => none
  [1, 0]             => Best { loaf_number: 1, score: 1 }
  [none, 1, 2, 2, 0] => Best { loaf_number: 4, score: 2 }
  [2, 1, none, 2, 1] => Best { loaf_number: 4, score: 2 }
  [none, 3, 1, 2]    => Best { loaf_number: 2, score: 3 }
}
