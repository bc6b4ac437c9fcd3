// Tells a player whether their machine goes round, and how it would do.
import ../../../src/standings { Standing }
import /share/contest { Score }
import /share/machine { Machine }
import /share/motion { Stop }

pub view StopReport(machine: Machine, stop: Stop) {
  live joint = machine.joints[stop.joint]
  live anchors = "{@joint.first.anchor.label()} and {@joint.second.anchor.label()}"

  <p class="alert danger verdict">
    <span>
      <b>"{stop.message()}."</b>
      match stop.cause {
        :too_far_apart => " {@anchors} are too far apart for its bars. Try longer ones."
        :too_close => " {@anchors} come too close for its bars. Even them out, or move the points apart."
        :too_sudden => " Keep each joint's two points further apart."
      }
    </span>
  </p>
}

pub view Prospects(score: Score, bars: Int, rivals: [Standing]) {
  // An entry that's already there wins a tie.
  live rank = 1 + rivals.count(rival => (rival.score.units, rival.bars) <= (score.units, bars))

  <p class="alert verdict" class.success={@rank == 1}>
    <span>
      <b>"It goes all the way round."</b>
      if rivals.first() is some(best) and @rank > 1 {
        " It would rank {@rank} of {rivals.size + 1}. The score to beat is {best.score}."
      } else {
        " It would take the lead."
      }
    </span>
  </p>
}
