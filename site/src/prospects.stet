// Whether a draft's machine stops, lifts its pen where it mustn't, or scores.
import /share/contest { Challenge }
import /share/machine { Machine }
import /share/motion
import /share/pen_lines
import /share/scoring

// Each of these is only worked out if it's read.
pub helper prospects(machine: Machine, challenge: Challenge) {
  pub live run = motion.turn(machine)
  pub live lifts_pen_wrongly = not challenge.allows(machine)

  // They can be shown for any machine that goes round, even one that has no score.
  pub live gaps = if @run.stop is none {
    scoring.gaps(pen_lines.scored(@run, machine), challenge.target)
  } else {
    []
  }

  pub live miss = if @run.stop is none and not @lifts_pen_wrongly {
    some(scoring.miss_of(@gaps))
  } else {
    none
  }
}

// A draft's prospects in a few words, for a list.
pub view Progress(machine: Machine, challenge: Challenge) {
  live outlook = prospects(machine, challenge)
  live bars = machine.bar_count()

  if @outlook.miss is some(miss) {
    "Scores {scoring.score_of(miss, @bars, challenge.bar_price)} with {@bars.with_noun("bar")}"
  } else if @outlook.run.stop is some(stop) {
    {stop.message()}
    if @outlook.lifts_pen_wrongly { ", and {pen_stays_down}" }
  } else {
    "No score: {pen_stays_down}"
  }
}

const pen_stays_down = "the pen has to stay down in this contest"
