// Tells a player whether their machine goes round, and how it would do.
import ../../../src/contests { ShownContest }
import ../../../src/entries
import ../../../src/standings { Standing }
import /share/contest { BarPrice, Score }
import /share/machine { Machine }
import /share/motion { Stop }
import /share/ranking { Result, rank_if_entered }
import /share/refusals
import /share/twins { are_twins }
import ../designer { Designer }
import ../prospects { prospects }

// A lifted pen is reported along with anything else. Of the rest, only the first that applies is.
// `on.turn` asks for the crank to be turned to an angle.
pub view Verdict(machine: Machine, contest: ShownContest, prospects: prospects, on.turn: Int) {
  live rivals = Server.entries.ranking(contest.number)
  live twin = if @rivals is some(known) { twin_among(known, machine) } else { none }

  if prospects.lifts_pen_wrongly { <LiftingReport/> }
  if prospects.run.stop is some(stop) {
    <StopReport machine={machine} stop={stop} on.turn={on.turn(stop.angle)}/>
  } else if not contest.is_open {
    <p class="alert warning verdict">
      "The contest has closed. You can go on tinkering, but you can't publish."
    </p>
  } else if @twin is some(twin) {
    <TwinReport twin={twin}/>
  } else if prospects.miss is some(miss) and @rivals is some(known) {
    <RankReport
      miss={miss}
      bars={machine.bar_count()}
      bar_price={contest.challenge.bar_price}
      rivals={known}
    />
  }
}

view StopReport(machine: Machine, stop: Stop, on.turn) {
  live joint = machine.joints[stop.joint]
  live anchors = "{@joint.first.anchor.label()} and {@joint.second.anchor.label()}"

  <p class="alert danger verdict">
    <span>
      <b>"{stop.message()}."</b>
      match stop.cause {
        :too_far_apart => " {@anchors} are too far apart for its bars. Try longer ones."
        :too_close => " {@anchors} come too close for its bars. Even them out, or move the points apart."
        :too_sudden => " Keep each joint's two points further apart."
      }
    </span>
    <button class="small" on.click={on.turn()}>"Turn to {stop.angle}°"</button>
  </p>
}

view LiftingReport() {
  <p class="alert warning verdict">
    <span>
      <b>{refusals.lifted_pen}</b>
      " Until you put it down, it has no score and can't be published."
    </span>
  </p>
}

// If there are several, this is the first that was published, as it is in the server's refusal.
fn twin_among(rivals: [Standing], machine: Machine) -> Standing? {
  rivals.filter(it => are_twins(it.machine, machine)).min_by(it => it.number)
}

view TwinReport(twin: Standing) {
  <p class="alert warning verdict">
    <span>
      <b>"It goes all the way round."</b>
      " "
      <Designer byline={twin.designer}/>
      " {refusals.has_entered_twin(twin.title)}"
    </span>
  </p>
}

view RankReport(miss: Score, bars: Int, bar_price: BarPrice, rivals: [Standing]) {
  live results = rivals.map(it => Result { number: it.number, miss: it.miss, bars: it.bars })
  live rank = rank_if_entered(@results, miss, bars, bar_price)

  <p class="alert verdict" class.success={@rank == 1}>
    <span>
      <b>"It goes all the way round."</b>
      if rivals.first() is some(best) and @rank > 1 {
        " It would rank {@rank} of {rivals.size + 1}. The score to beat is {best.score}."
      } else {
        " It would take the lead."
      }
    </span>
  </p>
}
