// Tells a player whether their machine goes round, and how it would do.
import ../../../src/standings { Standing }
import /share/contest { BarPrice, Score }
import /share/machine { Machine }
import /share/motion { Stop }
import /share/ranking { Result, rank_if_entered }
import /share/twins { are_twins }
import ../designer { Designer }

pub view StopReport(machine: Machine, stop: Stop, on.turn) {
  live joint = machine.joints[stop.joint]
  live anchors = "{@joint.first.anchor.label()} and {@joint.second.anchor.label()}"

  <p class="alert danger verdict">
    <span>
      <b>"{stop.message()}."</b>
      match stop.cause {
        :too_far_apart => " {@anchors} are too far apart for its bars. Try longer ones."
        :too_close => " {@anchors} come too close for its bars. Even them out, or move the points apart."
        :too_sudden => " Keep each joint's two points further apart."
      }
    </span>
    <button class="small" on.click={on.turn()}>"Turn to {stop.angle}°"</button>
  </p>
}

pub view LiftingReport() {
  <p class="alert warning verdict">
    <span>
      <b>"This machine lifts its pen, which has to stay down in this contest."</b>
      " Until you put it down, it has no score and can't be published."
    </span>
  </p>
}

// If there are several, this is the first that was published, as it is in the server's refusal.
pub fn twin_among(rivals: [Standing], machine: Machine) -> Standing? {
  rivals.filter(it => are_twins(it.machine, machine)).min_by(it => it.number)
}

pub view TwinReport(twin: Standing) {
  <p class="alert warning verdict">
    <span>
      <b>"It goes all the way round."</b>
      " "
      <Designer byline={twin.designer}/>
      " has already entered this very machine, as “{twin.title}”. Change something first."
    </span>
  </p>
}

pub view Prospects(miss: Score, bars: Int, bar_price: BarPrice, rivals: [Standing]) {
  live results = rivals.map(it => Result { number: it.number, miss: it.miss, bars: it.bars })
  live rank = rank_if_entered(@results, miss, bars, bar_price)

  <p class="alert verdict" class.success={@rank == 1}>
    <span>
      <b>"It goes all the way round."</b>
      if rivals.first() is some(best) and @rank > 1 {
        " It would rank {@rank} of {rivals.size + 1}. The score to beat is {best.score}."
      } else {
        " It would take the lead."
      }
    </span>
  </p>
}
