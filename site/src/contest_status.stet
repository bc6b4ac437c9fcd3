import locale
import widgets/relative_time { RelativeTime }
import ../../src/contests { ShownContest }
import /share/contest { Challenge }

// Says whether a contest is open, and until when.
pub view ContestStatus(contest: ShownContest) {
  <span class="status" class.success={contest.is_open}>
    match contest.notice.deadline {
      none => "Open"
      some(deadline) if contest.is_open => <span>"Closes " <RelativeTime at={deadline}/></span>
      some(deadline) => "Closed {locale.date_time(deadline)}"
    }
  </span>
}

pub view PenRule(challenge: Challenge, ...p) {
  <p ...>
    if challenge.pen_may_lift {
      "In this contest, the pen may lift for part of the turn."
    } else {
      "In this contest, the pen stays down all the way round."
    }
  </p>
}
