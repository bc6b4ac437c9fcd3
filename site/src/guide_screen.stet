// The rules, for someone who has never built a linkage.
import /share/geometry { board_height, board_width }
import ./example { Example }
import ./layout { Shell }

view GuideScreen() at "/guide" in Shell {
  <title>"How it works"</title>
  <main class="flow">
    <h1>"How it works"</h1>
    <div class="contest-columns">
      <div class="stack">
        <Example/>
        <p class="muted">
          "This is a leg of Theo Jansen's Strandbeest, with two pivots, five joints and 11 bars."
        </p>
      </div>
      <div class="side-column">
        <Topic title="The parts">
          <p>
            <b>"Pivots"</b>
            " (P1, P2…) are fixed to the board, which is {board_width} by {board_height} mm. The "
            <b>"crank"</b>
            " (C) turns about P1, counterclockwise from the right."
          </p>
          <p>
            "A "
            <b>"joint"</b>
            " (J1, J2…) hangs by two bars from two earlier points. Those bars could meet in two places, so you choose the left or the right, looking from the first point toward the second. It then stays on that side."
          </p>
          <p>
            "If the two points are themselves joined by a bar, the three make a rigid plate, which is drawn shaded. The "
            <b>"pen"</b>
            " goes on any joint, or on the crank."
          </p>
        </Topic>
        <Topic title="Jams">
          <p>
            "The crank turns a degree at a time. If a joint's bars can't meet, or line up so that it could flip over, the machine jams, and you're told the angle and the joint. Only a machine that goes all the way round can be published."
          </p>
        </Topic>
        <Topic title="Sudden moves">
          <p>
            "The pen is followed between steps too, however fast it whips round. A machine is stopped if a joint moves too suddenly to follow. It may well get through, but it can't be checked, so it can't be published."
          </p>
        </Topic>
        <Topic title="Scores">
          <p>
            "The "
            <b>"miss"</b>
            " is the average gap from the target to the pen's path, and from that path back to the target. Each bar then adds the contest's price. The crank is one bar, and each joint is two."
          </p>
          <p>
            "The lowest score wins. A tie goes to fewer bars, and then to whoever published first."
          </p>
        </Topic>
        <Topic title="Lifting the pen">
          <p>
            "If a contest says that the pen may lift, yours can be down for just one "
            <b>"stroke"</b>
            ", counterclockwise from one angle of the crank to another. Only the stroke is scored, the rest of the way is drawn faintly, and lifting costs no bars. The crank still has to go all the way round."
          </p>
          <p>
            "Type the two angles, or drag the stroke's ends. For an open target, “Trim to the target” ends the stroke where the pen is nearest to the target's ends."
          </p>
        </Topic>
        <Topic title="Copying">
          <p>
            "A published entry never changes. Anyone may copy it and improve it, and the copy credits every designer before them."
          </p>
        </Topic>
        <Topic title="Duplicating">
          <p>
            "To try a risky idea, press “Duplicate” on the workbench. That makes a second draft, in the same contest or in another that's open, and leaves the original as it is. The duplicate keeps any credits, and is judged by its own contest."
          </p>
        </Topic>
        <Topic title="One to try">
          <p>
            "Chebyshev drew a nearly straight line with five bars. Put P2 50 mm to the right of P1, and make the crank 25. Hang J1 62.5 from both C and P2, on the left. Hang J2 125 from C and 62.5 from J1, and give it the pen. It's straight from 90° to 270°."
          </p>
        </Topic>
      </div>
    </div>
  </main>
}

view Topic(title: Str, children: view()) { <div><h2>{title}</h2>children()</div> }
