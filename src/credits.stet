// Who a copy owes credit to. An entry saves only the one that it was copied from, and entries never
// change, so following those links always finds the same chain.
import server/backend { User }
import ./access
import ./designers
import ./state { State }

pub data Credit { key number: Int, title: Text, designer: Text }

pub fn credit(db: State, user: User, number: Int) -> Credit {
  entry = access.entry(db, user, number)
  Credit { number, title: entry.title, designer: designers.byline_of(db, entry.designer_id) }
}

// Everyone before a copy of `source`, from that entry back to one that wasn't copied.
pub fn credits_for(db: State, user: User, source: Int?) -> List<Credit> {
  claim succeeds and is_chain(db, source, result.map(it => it.number))

  // Each credit has its own entry's title, and the name and number of whoever published that entry.
  claim succeeds and every it in result {
    db.entries.row(it.number) is some(entry)
      and it.title == entry.title
      and designers.is_byline_of(db, entry.designer_id, it.designer)
  }

  chain(db, source).map(number => credit(db, user, number))
}

fn chain(db: State, source: Int?) -> List<Int> {
  claim is_chain(db, source, result)

  var numbers = List<Int>(), next = source
  while next is some(number) {
    invariant (if numbers.is_empty() { next } else { numbers.first() }) == source
    invariant every i in 0..numbers.size {
      db.entries.row(numbers[i]) is some(entry)
        and entry.source == if i + 1 < numbers.size { some(numbers[i + 1]) } else { next }
    }

    copied = db.entries.get(number) else panic("entries are never removed")
    numbers.push(number)
    next = copied.source
  }

  numbers
}

// It starts at the source, skips nobody, and doesn't stop until an entry that isn't a copy.
spec fn is_chain(db: State, source: Int?, numbers: [Int]) -> Bool {
  numbers.first() == source and every i in 0..numbers.size {
    db.entries.row(numbers[i]) is some(entry) and entry.source == numbers.get(i + 1)
  }
}
