// Puts a contest's entries in order. The server ranks by this, and the workbench foretells by it.
import ./contest { BarPrice, Score }
import ./scoring { score_of }

// What an entry is ranked by. Entries are numbered in the order that they were published.
pub data Result { number: Int, miss: Score, bars: Int }

pub fn Result.score(self, bar_price: BarPrice) -> Score { score_of(@miss, @bars, bar_price) }

// The lowest score comes first. A tie goes to fewer bars, and then to whoever published first.
fn Result.sort_key(self, bar_price: BarPrice) -> (Int, Int, Int) {
  (@score(bar_price).units, @bars, @number)
}

pub fn rank(results: [Result], bar_price: BarPrice) -> List<Result> {
  claim is_permutation(result, results)
  claim every i in 1..result.size { may_come_before(result[i - 1], result[i], bar_price) }

  // Whatever a bar costs, nobody is placed above an entry that's plainly better.
  claim every low in 0..result.size {
    every high in 0..low { not is_plainly_better(result[low], result[high]) }
  }

  results.sorted_by(it => it.sort_key(bar_price))
}

// The rank, from 1, that an entry would get if it were published after all of these.
pub fn rank_if_entered(results: [Result], miss: Score, bars: Int, bar_price: BarPrice) -> Int {
  latest = Result { number: 1 + (results.map(it => it.number).max() else 0), miss, bars }
  latest_key = latest.sort_key(bar_price)
  1 + results.count(it => it.sort_key(bar_price) < latest_key)
}

pub spec fn may_come_before(a: Result, b: Result, bar_price: BarPrice) -> Bool {
  (score_a, score_b) =
    (a.miss.units + bar_price.units * a.bars, b.miss.units + bar_price.units * b.bars)
  score_a < score_b
    or (score_a == score_b and (a.bars < b.bars or (a.bars == b.bars and a.number <= b.number)))
}

spec fn is_plainly_better(a: Result, b: Result) -> Bool {
  (a.miss <= b.miss and a.bars < b.bars) or (a.miss < b.miss and a.bars <= b.bars)
}
