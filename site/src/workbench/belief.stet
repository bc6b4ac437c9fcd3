// Which machine this tab thinks that the server has for its draft. The server only saves over the
// machine that it's told of, so a belief that's wrong gets a refusal, and never loses work.
import /share/machine { Machine }

// A save that's never answered may or may not have been made, which leaves the tab in doubt.
pub type Belief = sure(Machine) | in_doubt(Doubt)

// The draft has one of these machines, unless another tab has changed it. Each list is oldest
// first.
data Doubt {
  // When the draft had last been saved, just before the unanswered save was sent.
  edited: Moment,

  // The machine that it had then, and any before that. A later save moves it on from these, so if
  // it then has one of them again, that's another tab's doing.
  older: List<Machine>,

  // The machines that were sent after those, any of which may have arrived.
  newer: List<Machine>,
}

// The draft had the machine `had`, saved at `edited`, and `sent` was then sent with no answer. It
// was to replace one of `candidates`.
pub fn unanswered(sent: Machine, candidates: [Machine], had: Machine, edited: Moment) -> Belief {
  older_count = if candidates.find(had) is some(index) { index + 1 } else { 0 }
  :in_doubt(Doubt {
    edited,
    older: candidates[..older_count],
    newer: candidates[older_count..] + [sent],
  })
}

// The machines that this tab may have left in a draft that was last saved at `edited`. It can save
// over any of them without asking.
pub fn Belief.candidates(self, edited: Moment) -> List<Machine> {
  match self {
    :sure(machine) => [machine]
    :in_doubt(doubt) if edited == doubt.edited => doubt.older + doubt.newer
    :in_doubt(doubt) => doubt.newer
  }
}
