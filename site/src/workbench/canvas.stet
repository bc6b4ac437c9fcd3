// The workbench's drawing, where points are dragged and the board is panned and zoomed.
import extra/gestures
import extra/zoomable/buttons
import /share/geometry { Point }
import /share/motion { Run }
import /share/poses { set_up_at }
import /share/scoring { Gap }
import /share/target { Target }
import ../drawing/crank { crank }
import ../drawing/frame { Frame, narrowest }
import ../drawing/linkage { Linkage, StopMark }
import ../drawing/sheet { Gaps, Line, PenPath, Sheet }
import ./editor { editor }
import ./grip { Grip, grab }
import ./stroke_ends { StrokeEnds }

// Its children are drawn over its top corner.
pub view Canvas(
  editor: editor,
  crank: crank,
  run: Run,
  target: Target,
  gaps: [Gap],
  children: view(),
) {
  var frame = Frame.fitting(editor.machine, run, target)
  var pointers = gestures.Pointers.new()
  var grip: Grip? = none
  var gripping_pointer = 0
  var held_angle = 0
  live steps = run.pen_by_degree(editor.machine)

  // A drag may pass through machines that jam. The crank stays put meanwhile, or what's held would
  // jump away from the pointer.
  live pose = if @grip is none {
    run.pose_at(crank.angle)
  } else {
    set_up_at(editor.machine, @held_angle)
  }

  live part_count = editor.machine.nodes().size

  task show_new_parts {
    restart on @part_count

    fit()
  }

  fn fit() { @frame = Frame.fitting(editor.machine, run, target) }

  fn point_of(event: PointerEvent) -> Point { @frame.point_at(event.x, event.y, event.width) }

  fn press(event: PointerEvent) {
    if event.button != 0 or @grip is not none { return }
    reach = (if event.touch { 26.0 } else { 14.0 }) * @frame.width / event.width
    found = if @pointers.count() == 0 {
      grab(editor.machine, @pose, run, point_of(event), reach)
    } else {
      none
    }

    if found is none { return @pointers.press(event) }
    (@grip, @gripping_pointer, @held_angle) = (found, event.id, crank.angle)
    crank.set(@held_angle)
    editor.begin_drag()
  }

  fn move(event: PointerEvent) {
    if @pointers.move(event) is some(gesture) { @frame = @frame.after(gesture, event.width) }
    held = @grip else return
    if event.id != @gripping_pointer { return }
    if held.dragged_to(point_of(event), editor.machine) is some(dragged) { editor.drag_to(dragged) }
    if held.crank_angle(point_of(event)) is some(angle) {
      @held_angle = angle
      crank.set(angle)
    }
  }

  fn release(event: PointerEvent) {
    @pointers.cancel(event)
    if @grip is none or event.id != @gripping_pointer { return }
    @grip = none
    editor.end_drag()
  }

  // A plain turn of the wheel is left to scroll the page.
  fn zoom_by_wheel(event: PointerEvent) {
    if not (event.ctrl or event.meta) { return }
    event.prevent_default()
    @frame = @frame.after(gestures.wheel(event), event.width)
  }

  // A key moves by a share of the frame, so any size will do if it has the frame's shape.
  fn pan_by_key(event: KeyEvent) {
    gesture = gestures.key(event, @frame.width, @frame.height()) else return
    event.prevent_default()
    if gesture.scale == 0.0 { fit() } else { @frame = @frame.after(gesture, @frame.width) }
  }

  <div class="canvas" class.dragging={@grip is not none}>
    children()
    <Sheet
      frame={@frame}
      role="img"
      aria-label="Your machine"
      tabindex="0"
      on.keydown={pan_by_key(event)}
      on.pointerdown={press(event)}
      on.pointermove={move(event)}
      on.pointerup={release(event)}
      on.pointercancel={release(event)}
      on.wheel={zoom_by_wheel(event)}
    >
      <Gaps gaps={gaps}/>
      <Line class="target" points={target.path()}/>
      <PenPath machine={editor.machine} run={run}/>
      <StrokeEnds machine={editor.machine} steps={@steps} frame={@frame}/>
      <Linkage machine={editor.machine} pose={@pose} frame={@frame}/>
      if run.stop is some(stop) {
        <StopMark machine={editor.machine} angle={stop.angle} frame={@frame}/>
      }
    </Sheet>
    <buttons.Buttons
      can_zoom_in={@frame.width > narrowest}
      can_zoom_out={true}
      on.zoom={if value == 0.0 { fit() } else { @frame = @frame.zoomed(value) }}
    />
  </div>
}
