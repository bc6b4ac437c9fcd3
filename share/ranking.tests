const results = [
  Result { number: 1, miss: 3.00, bars: 1 },
  Result { number: 2, miss: 1.00, bars: 5 },
  Result { number: 3, miss: 2.00, bars: 3 },
  Result { number: 4, miss: 1.00, bars: 5 },
  Result { number: 5, miss: 1.00, bars: 3 },
]

fn order(bar_price: BarPrice) -> List<Int> { rank(results, bar_price).map(it => it.number) }

test "when bars are free, the closest wins, and bars and then age break ties" {
  expect order(0) == [5, 2, 4, 3, 1]
}

test "the dearer a bar is, the better small machines do" {
  expect order(0.5) == [5, 1, 3, 2, 4]
  expect order(10) == [1, 5, 3, 2, 4]
}

expect rank([], 1).is_empty()

// These are few enough that ties are common.
type Small = Int where 0 <= it <= 3

fn result_of(number: Int, figures: (Small, Small)) -> Result {
  Result { number, miss: Score.units(50 * figures.0), bars: 1 + 2 * figures.1 }
}

test "the rank that's foretold is the one that a new entry gets" (
  earlier: List<(Small, Small)>,
  figures: (Small, Small),
  quarters: Small,
) {
  (bar_price, latest) = (Score.units(25 * quarters), result_of(earlier.size + 9, figures))
  rivals = List.filled_by(earlier.size, i => result_of(earlier.size - i, earlier[i]))
  place = rank(rivals + [latest], bar_price).find(latest) else never
  expect rank_if_entered(rivals, latest.miss, latest.bars, bar_price) == place + 1
}
