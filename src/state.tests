// These tests break each rule in `State.rules` on purpose. The mutations never do, so nothing else
// would notice if a rule were weakened or removed.
import ../share/machine { compass, four_bar, stroked }
import ../share/scoring
import ./contests { on_square }

const host = Role.host.rank()

fn contest_of(host_id: Str) -> Contest {
  Contest { host_id, challenge: on_square, notice: Notice { title: "Square" } }
}

fn draft_of(
  owner: Str,
  source: Int? = 1,
  contest: Int = 1,
  machine: Machine = compass(50),
) -> Private<Draft> {
  Private(owner, Draft { contest, source, machine, edited: Moment.epoch() })
}

fn entry_of(designer_id: Str) -> Entry {
  Entry {
    contest: 1,
    designer_id,
    source: 1,
    draft_id: "a",
    title: "Circle",
    remarks: "",
    machine: compass(50),
    miss: 6.19,
    published: Moment.epoch(),
  }
}

// Hal hosts contests 1 and 8. Bo has an entry in contest 9, whose deadline has just passed, and Ann
// has copied it into contest 1. Contest 7 is marked as closed.
fn sample_state() -> State {
  var sample = State {}
  sample.names.insert("ann", "ann")
  sample.names.insert("bo", "bo")
  sample.contests.insert(1, contest_of("hal"))
  sample.contests.insert(8, contest_of("hal"))
  sample.drafts.insert(("ann", "a"), draft_of("ann"))
  sample.entries.insert(1, Entry { ..entry_of("bo"), contest: 9, source: none })
  sample.designers.insert(1, "bo")
  var closed = contest_of("hal")
  closed.notice.deadline = Moment.epoch()
  sample.contests.insert(9, closed)
  sample.contests.insert(7, Contest { ..contest_of("hal"), has_closed: true })
  sample
}

// Returns the name of the rule that stops `user_id` from making this edit, or "" if none does.
fn broken_rule(user_id: Str, role: Int = 0, make_edit: fn(edit State)) -> Text {
  before = sample_state()
  var after = copy before, tx = saved_state.fake_tx(user_id, Moment.epoch(), role)
  make_edit(edit after)
  saved_state.run_rules(before, after, edit tx)
  if tx.broken_rule is some(rule) { "{rule.text()}" } else { "" }
}

fn add_entry(edit db: State, entry: Entry, number: Int = 2) {
  db.entries.put(number, entry)
  db.designers.put(2, entry.designer_id)
}

fn publish_draft(edit db: State, entry: Entry, number: Int = 2) {
  add_entry(edit db, entry, number)
  db.drafts.remove(("ann", "a"))
}

test "only a host can set someone else's name" {
  expect broken_rule("ann", db => db.names.put("ann", "Ann")) == ""
  expect broken_rule("hal", host, db => db.names.put("ann", "Ann")) == ""
  expect broken_rule("bo", db => db.names.put("ann", "Ann")).contains("someone else's name")
}

test "a published designer's name is never changed or removed" {
  expect broken_rule("hal", host, db => db.names.remove("ann")) == ""
  (who, role) = each(("bo", 0), ("hal", host), ("ida", Role.admin.rank()))
  expect broken_rule(who, role, db => db.names.put("bo", "Bob")).contains("designer's name")
  expect broken_rule(who, role, db => db.names.remove("bo")).contains("designer's name")
}

test "an entry's designer has a name to show" {
  expect broken_rule("cy", db => db.entries.put(2, entry_of("cy"))).contains("name to show")
}

test "an entry's designer has a number" {
  expect broken_rule("ann", db => db.entries.put(2, entry_of("ann"))).contains("has a number")
}

test "a designer's number never changes" {
  expect broken_rule("bo", db => db.designers.remove(1)).contains("number never changes")
  expect broken_rule("ann", db => db.designers.put(1, "ann")).contains("number never changes")
}

test "numbers are given in order, to those who have published" {
  expect broken_rule("ann", db => db.designers.put(2, "ann")).contains("given in order")
  number = each(0, 3)
  rule = broken_rule("ann", db => {
    db.entries.put(2, entry_of("ann"))
    db.designers.put(number, "ann")
  })

  expect rule.contains("given in order")
}

test "only a host posts a contest, in their own name" {
  expect broken_rule("hal", host, db => db.contests.put(2, contest_of("hal"))) == ""
  expect broken_rule("ann", db => db.contests.put(2, contest_of("ann"))).contains("only a host")
  expect broken_rule("ida", host, db => db.contests.put(2, contest_of("hal"))).contains("own name")
}

test "a contest's target, its price and whether its pen may lift never change" {
  var cheaper = contest_of("hal"), opened = contest_of("hal"), freed = contest_of("hal")
  cheaper.challenge.bar_price = 0
  opened.challenge.target.is_loop = false
  freed.challenge.pen_may_lift = true
  changed = each(cheaper, opened, freed)
  (who, role) = each(("hal", host), ("ida", Role.admin.rank()))
  expect broken_rule(who, role, db => db.contests.put(1, changed)).contains("never change")
  expect broken_rule(who, role, db => db.contests.remove(1)).contains("never change")
}

test "only its host or an admin changes a contest" {
  var renamed = contest_of("hal")
  renamed.notice.title = "Box"
  expect broken_rule("hal", host, db => db.contests.put(1, renamed)) == ""
  expect broken_rule("ida", Role.admin.rank(), db => db.contests.put(1, renamed)) == ""
  expect broken_rule("ida", host, db => db.contests.put(1, renamed)).contains("only its host")
}

test "a contest that has closed never changes" {
  expect broken_rule("hal", host, db => db.contests.put(9, contest_of("hal")))
    .contains("has closed")
  expect broken_rule("hal", host, db => db.contests.put(7, contest_of("hal")))
    .contains("has closed")
}

test "a job may save that a deadline has passed, and nothing more" {
  marked = Contest { ..(sample_state().contests.get(9) else never), has_closed: true }
  expect broken_rule("", db => db.contests.put(9, marked)) == ""
  renamed = Contest { ..marked, notice: Notice { ..marked.notice, title: "Box" } }
  expect broken_rule("", db => db.contests.put(9, renamed)).contains("only its host")
  expect broken_rule("hal", host, db => db.contests.put(9, renamed)).contains("has closed")
  early = Contest { ..contest_of("hal"), has_closed: true }
  expect broken_rule("", db => db.contests.put(1, early)).contains("only its host")
}

test "only its owner changes a draft" {
  expect broken_rule("ann", db => db.drafts.remove(("ann", "a"))) == ""
  expect broken_rule("hal", host, db => db.drafts.remove(("ann", "a"))).contains("only its owner")
  key = each(("ann", "b"), ("bo", "b"))
  expect broken_rule("bo", db => db.drafts.put(key, draft_of("ann"))).contains("only its owner")
}

test "a published entry never changes" {
  renamed = Entry { ..entry_of("bo"), title: "Ring" }
  expect broken_rule("bo", db => db.entries.put(1, renamed)).contains("never changes")
  expect broken_rule("hal", Role.admin.rank(), db => db.entries.remove(1)).contains("never changes")
}

test "nobody publishes in someone else's name" {
  expect broken_rule("ann", db => publish_draft(edit db, entry_of("ann"))) == ""
  expect broken_rule("bo", db => db.entries.put(2, entry_of("ann"))).contains("else's name")
}

test "only an open contest takes entries" {
  late = Entry { ..entry_of("ann"), contest: each(9, 7, 2) }
  expect broken_rule("ann", db => add_entry(edit db, late)).contains("open contest")
}

test "an entry goes all the way round, and has its true miss" {
  flattered = Entry { ..entry_of("ann"), miss: 6.18 }
  jammed = Entry { ..entry_of("ann"), machine: four_bar(60, 50, 50, 80) }
  entry = each(flattered, jammed)
  expect broken_rule("ann", db => add_entry(edit db, entry)).contains("true miss")
}

test "a contest where the pen stays down has no entry that lifts it" {
  machine = stroked(compass(50), 0, 90)
  lifting = Entry {
    ..entry_of("ann"),
    machine,
    miss: scoring.judge(machine, on_square.target) else never,
  }

  expect broken_rule("ann", db => add_entry(edit db, lifting)).contains("stays down")
}

test "a contest doesn't take a machine that it already has" {
  var before = sample_state(), tx = saved_state.fake_tx("ann", Moment.epoch(), 0)
  spare = Machine { ..compass(50), pivots: compass(50).pivots + compass(50).pivots }
  before.entries.put(1, Entry { ..entry_of("bo"), source: none, machine: spare })
  var after = copy before
  publish_draft(edit after, entry_of("ann"))
  saved_state.run_rules(before, after, edit tx)
  expect tx.broken_rule is some(rule) and "{rule.text()}".contains("already has")
}

test "a draft never forgets its contest, or what it was copied from" {
  forgetful =
    each(draft_of("ann", source: none), draft_of("ann", source: 2), draft_of("ann", contest: 8))
  expect broken_rule("ann", db => db.drafts.put(("ann", "a"), forgetful)).contains("never forgets")
}

test "a copy starts with the machine of the entry that it credits" {
  key = ("ann", "b")
  changed = draft_of("ann", machine: compass(40))
  expect broken_rule("ann", db => db.drafts.put(key, draft_of("ann", contest: 8))) == ""
  expect broken_rule("ann", db => db.drafts.put(("ann", "a"), changed)) == ""
  false_copy = each(
    copy changed,
    draft_of("ann", source: 2),
    draft_of("ann", machine: stroked(compass(50), 0, 90)),
  )
  expect broken_rule("ann", db => db.drafts.put(key, false_copy)).contains("a copy starts")
}

test "a duplicate of a changed copy has the machine and the credit of one of its owner's drafts" {
  var before = sample_state()
  before.entries.put(2, Entry { ..entry_of("bo"), contest: 8, source: none })
  before.drafts.put(("ann", "a"), draft_of("ann", machine: compass(40)))
  before.drafts.put(("ann", "b"), draft_of("ann", source: none, machine: compass(30)))
  (added, is_allowed) = each(
    (draft_of("ann", machine: compass(40)), true),
    (draft_of("ann", contest: 8, machine: compass(40)), true),
    (draft_of("ann", source: 2, machine: compass(40)), false),
    (draft_of("ann", machine: compass(30)), false),
    (draft_of("ann", machine: stroked(compass(40), 0, 90)), false),
    (draft_of("bo", machine: compass(40)), false),
  )
  var after = copy before, tx = saved_state.fake_tx(added.owner, Moment.epoch(), 0)
  after.drafts.put((added.owner, "c"), added)
  saved_state.run_rules(before, after, edit tx)
  expect (tx.broken_rule is none) == is_allowed
  if tx.broken_rule is some(rule) { expect "{rule.text()}".contains("a copy starts") }
}

test "an entry has its draft's contest, machine and credit" {
  misplaced = Entry { ..entry_of("ann"), contest: 8 }
  uncredited = Entry { ..entry_of("ann"), source: none }
  undrafted = Entry { ..entry_of("ann"), draft_id: "b" }
  miss = scoring.judge(compass(40), on_square.target) else never
  swapped = Entry { ..entry_of("ann"), machine: compass(40), miss }
  entry = each(misplaced, uncredited, undrafted, swapped)
  expect broken_rule("ann", db => add_entry(edit db, entry)).contains("machine and credit")
}

test "publishing uses up the draft" {
  expect broken_rule("ann", db => add_entry(edit db, entry_of("ann"))).contains("uses up")
}

test "a copy's source is an earlier entry" {
  expect broken_rule("ann", db => publish_draft(edit db, entry_of("ann"), number: 0))
    .contains("earlier entry")
}
