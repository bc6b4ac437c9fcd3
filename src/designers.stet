// Names may repeat, so everyone who has published also has a number.
import server/rules
import ../share/byline
import ./account
import ./state { State, database }

// Returns none for someone who hasn't published.
pub fn find_byline(db: State, user_id: Str) -> Text? {
  claim if result is some(shown) { is_byline_of(db, user_id, shown) }

  (number, _) = try db.designers.find(it => it.user, user_id)
  byline.byline(account.name_of(db, user_id), number)
}

pub fn byline_of(db: State, designer_id: Str) -> Text {
  claim is_byline_of(db, designer_id, result)

  find_byline(db, designer_id) else panic("every entry's designer has a number")
}

// It has their name, and a number that's theirs. A number has one row, so it's nobody else's.
pub spec fn is_byline_of(db: State, user_id: Str, shown: Str) -> Bool {
  any number: Size {
    db.designers.row(number) == some(user_id)
      and shown == byline.byline(db.names.row(user_id) else "", number)
  }
}

// Someone who already has a number keeps it.
pub fn give_number(edit db: State, user_id: Str) {
  if db.designers.count_by(it => it.user, user_id) == 0 {
    db.designers.insert(db.designers.size() + 1, user_id)
  }
}

// An earlier release saved entries and gave no numbers. The server runs this before it serves.
pub fn number_earlier_designers() {
  database.change(rules.no_caller(), (db, _) => {
    for id in db.entries.all().map(row => row.read(entry => entry.designer_id)) {
      give_number(edit db, id)
    }
  })
}
