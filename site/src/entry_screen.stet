// One published entry: its machine at work, its score, and the designers before and after it.
import locale
import ../../src/entries
import /share/machine { Machine, Node }
import ./copy_buttons { CopyButtons }
import ./credit_list { CreditList }
import ./designer { Designer }
import ./drawing/playback { Playback }
import ./layout { BackLink, Shell }
import ./score_card { ScoreCard }

view EntryScreen(number: Int) at "/entries/{number}" in Shell {
  live entry = await Server.entries.one(number)
  live standing = @entry.standing
  live contest = @entry.contest

  <title>{@standing.title}</title>
  <main class="flow">
    <header>
      <hgroup>
        <BackLink contest={@contest}/>
        <h1>{@standing.title}</h1>
        <p>
          "Rank {@standing.rank} · Published by "
          <Designer byline={@standing.designer}/>
          " on {locale.date_time(@standing.published)}"
        </p>
      </hgroup>
      <CopyButtons entry={number} contest={@contest.number}/>
    </header>
    <div class="stage-and-side">
      <Playback
        machine={@standing.machine}
        target={@contest.challenge.target}
        label="{@standing.title}, drawing its path"
      />
      <div class="side-column">
        <ScoreCard
          miss={@standing.miss}
          bars={@standing.bars}
          bar_price={@contest.challenge.bar_price}
        />
        if not @entry.remarks.is_blank() { <p class="prose">{@entry.remarks}</p> }
        <div>
          <h2>"Built on"</h2>
          if @entry.credits.is_empty() {
            <p class="muted">"It wasn't copied from another entry."</p>
          }
          <CreditList class="chain" aria-label="Earlier designs" credits={@entry.credits}/>
        </div>
        if not @entry.copies.is_empty() {
          <div>
            <h2>"Copied as"</h2>
            <CreditList aria-label="Copies" credits={@entry.copies}/>
          </div>
        }
        <div>
          <h2>"Parts"</h2>
          <PartsList machine={@standing.machine}/>
        </div>
      </div>
    </div>
  </main>
}

view PartsList(machine: Machine) {
  <ul class="parts-list" aria-label="Parts">
    for node in machine.nodes() key node.label() {
      <li>
        <b class="tag" class.pen={node == machine.pen}>{node.label()}</b>
        <span>
          {describe(machine, node)} if node == machine.pen {
            ", with the pen"
            if machine.stroke is some(stroke) { " down from {stroke.from}° to {stroke.to}°" }
          }
        </span>
      </li>
    }
  </ul>
}

fn describe(machine: Machine, node: Node) -> Text {
  match node {
    :pivot(index) => "Pivot at {machine.pivots[index].x}, {machine.pivots[index].y}"
    :crank => "Crank, {machine.crank} from P1"
    :joint(index) => {
      joint = machine.joints[index]
      [first, second] =
        [joint.first, joint.second].map(bar => "{bar.length} from {bar.anchor.label()}") else never
      "{first} and {second}, on the {joint.side.name}"
    }
  }
}
