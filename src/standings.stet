// A contest's entries, as its ranking shows them.
import fields
import server/backend { User }
import ../share/contest { Score }
import ../share/machine { Machine }
import ../share/ranking { Result }
import ./access
import ./designers
import ./state { State }

pub data Standing {
  key number: Int,
  rank: Int,
  title: Text,
  designer: Text,
  is_mine: Bool,
  machine: Machine,
  miss: Score,
  bars: Int,
  score: Score,
  source: Int?,
  published: Moment,
}

pub Standing is fields.Fields

// Gives the best first.
pub fn ranked(db: State, user: User, contest: Int) -> List<Result> {
  // It has the contest's own entries and no others, each with its saved miss and its own bars.
  claim if succeeds {
    every it in result {
      db.entries.row(it.number) is some(entry)
        and entry.contest == contest
        and it.miss == entry.miss
        and it.bars == 1 + 2 * entry.machine.joints.size
    }
  }

  claim if succeeds {
    every number: Int {
      if db.entries.row(number)?.contest == contest { result.any(it => it.number == number) }
    }
  }

  // None is there twice, which would push the rest down.
  claim if succeeds { result.all_distinct(it => it.number) }

  // They're in order at this contest's price for a bar.
  claim if succeeds {
    db.contests.row(contest) is some(saved) and every i in 1..result.size {
      ranking.may_come_before(result[i - 1], result[i], saved.challenge.bar_price)
    }
  }

  results = access.entries_in(db, user, contest).map(((number, entry)) => {
    Result { number, miss: entry.miss, bars: entry.machine.bar_count() }
  })

  prove results.all_distinct(it => it.number)
  in_order = ranking.rank(results, access.contest(db, user, contest).challenge.bar_price)
  proof permutation_distinct(in_order, results, it => it.number)
  in_order
}

// `place` is the entry's position in `ranked`, counted from 0.
pub fn standing(db: State, user: User, place: Size, ranked_as: Result) -> Standing {
  claim if succeeds {
    db.entries.row(result.number) is some(saved)
      and designers.is_byline_of(db, saved.designer_id, result.designer)
  }

  entry = access.entry(db, user, ranked_as.number)
  Standing {
    number: ranked_as.number,
    rank: place + 1,
    title: entry.title,
    designer: designers.byline_of(db, entry.designer_id),
    is_mine: entry.designer_id == user.id,
    machine: entry.machine,
    miss: ranked_as.miss,
    bars: ranked_as.bars,
    score: ranked_as.score(access.contest(db, user, entry.contest).challenge.bar_price),
    source: entry.source,
    published: entry.published,
  }
}

pub fn all_in(db: State, user: User, contest: Int) -> List<Standing> {
  results = ranked(db, user, contest)
  List.filled_by(results.size, place => standing(db, user, place, results[place]))
}
