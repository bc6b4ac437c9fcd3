// Where a host posts a contest. Its target can be typed, clicked out or started from a shape.
import drafts
import editing { Draft }
import router
import ../../src/account
import ../../src/contests
import /share/contest { BarPrice, Challenge, Notice, Remarks, Title }
import /share/geometry { Point, Spot }
import /share/target { Target }
import ./drawing/frame { whole_board }
import ./drawing/sheet { Line, Sheet }
import ./layout { Field, Shell }
import ./target_text { Shape, read_corners, read_spots, with_spot }

view NewContestScreen() at "/post" in Shell {
  live is_staff = await Server.account.is_staff()

  <title>"Post a contest"</title>
  <main class="flow">
    <h1>"Post a contest"</h1>
    if @is_staff {
      <NewContestForm/>
    } else {
      <p>"Only a host can post a contest. An admin can make you one."</p>
    }
    <drafts.UnsavedDrafts/>
  </main>
}

data Posting {
  title: Title,
  brief: Remarks,
  points: Text,
  is_loop: Bool,
  pen_may_lift: Bool,
  bar_price: BarPrice,
  deadline: Moment?,
}

// Returns the contest's number.
fn post(posting: Posting) -> Int {
  Posting { title, brief, points, is_loop, pen_may_lift, bar_price, deadline } = posting
  target = Target { corners: read_corners(points), is_loop }
  challenge = Challenge { target, bar_price, pen_may_lift }
  await Server.contests.post(challenge, Notice { title, brief, deadline })
}

// All of it stays on the device until it's posted, whether it was typed or clicked.
view NewContestForm() {
  var draft = Draft<Posting>.blank().preset((edit new) => {
    new.is_loop.set(true)
    new.bar_price.set(0.10)
  })

  live points = @draft.points.text()

  // The straight line's tick goes when the line does, but a host's own tick stays.
  fn start_from(shape: Shape) {
    if shape is :line or @points == Shape.line.text() { @draft.pen_may_lift.set(shape is :line) }
    @draft.points.set(shape.text())
    @draft.is_loop.set(shape.is_loop)
  }

  <form
    class="stage-and-side"
    edits={edit @draft}
    key={1}
    on.submit={
      number = await post(form)
      form.reset()
      router.push("/contests/{number}")
    }
  >
    <div class="stage">
      <TargetPicker
        typed={@points}
        is_loop={@draft.is_loop.value() == true}
        on.add={@draft.points.set(with_spot(@points, value))}
      />
      <div class="row" role="group" aria-label="Ready-made shapes">
        <span class="muted">"Start from"</span>
        for shape in Shape.all {
          <button type="button" class="small" on.click={start_from(shape)}>{shape.label}</button>
        }
      </div>
    </div>
    <div class="stack">
      <drafts.Autosave name="new contest"/>
      <Field label="Title" value={edit @draft.title} required autocomplete="off"/>
      <label>"Brief" <textarea rows="2" value={edit @draft.brief}></textarea></label>
      <div>
        <label>
          "Points"
          <textarea class="points" placeholder="140, 180" value={edit @draft.points}></textarea>
        </label>
        <small class="muted">
          "Put x and y on each line, in millimeters, or click on the board."
        </small>
      </div>
      <label>
        <input type="checkbox" checked={edit @draft.is_loop}/> "Join the last point to the first"
      </label>
      <div>
        <label>
          <input type="checkbox" checked={edit @draft.pen_may_lift}/> "The pen may lift"
        </label>
        <small class="muted">
          "Designers can then leave part of the turn undrawn and unscored."
        </small>
      </div>
      <div>
        <Field label="Price of a bar" inputmode="decimal" value={edit @draft.bar_price} required/>
        <small class="muted">"Each bar adds this many millimeters to an entry's score."</small>
      </div>
      <Field label="Deadline, if any" type="datetime-local" value={edit @draft.deadline}/>
      <footer>
        <p class="muted">
          "The points, the price and whether the pen may lift can't be changed afterward."
        </p>
        <button class="primary">"Post contest"</button>
      </footer>
    </div>
  </form>
}

// Draws what has been typed so far, and adds a point wherever the board is clicked. Someone
// with no pointer types the same points, so the drawing isn't a control.
view TargetPicker(typed: Str, is_loop: Bool, on.add: Spot) {
  live corners = (read_spots(typed) catch _ { [] }).map(spot => spot.point())
  live path = if is_loop and @corners.first() is some(start) {
    @corners + [start]
  } else {
    @corners
  }

  // A click is only good to a pixel or so, so it snaps to the nearest 5 mm.
  fn add_point(point: Point) {
    spot = Point { x: (point.x / 5.0).round() * 5.0, y: (point.y / 5.0).round() * 5.0 }.spot()
      else return
    on.add(spot)
  }

  <Sheet
    frame={whole_board}
    role="presentation"
    style.cursor="crosshair"
    on.click={add_point(whole_board.point_at(event.x, event.y, event.width))}
  >
    <Line class="target" points={@path}/>
    for i, corner in @corners key i {
      <g class="corner" transform={whole_board.marker_at(corner)}>
        <circle r="4"/>
        <text x="7" y="-7">"{i + 1}"</text>
      </g>
    }
  </Sheet>
}
