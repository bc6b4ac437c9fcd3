// The machine's measurements, as fields to type in.
import icons { Icon }
import widgets/toasts
import /share/geometry { Mm, Spot, board_height, board_width }
import /share/machine {
  Bar, Joint, Length, Machine, Node, Side, longest_bar, max_joints, max_pivots, shortest_bar,
}
import /share/poses { Pose }
import ./editor { editor }
import ./edits

// `pose` is the one that's showing, and `stopped` is the joint that stops the crank, if any does.
pub view PartsPanel(editor: editor, pose: Pose, stopped: Size?) {
  live machine = editor.machine

  <div class="parts" tabindex="-1">
    <header>
      <h2>"Pivots and crank"</h2>
      <button
        class="small"
        disabled={@machine.pivots.size >= max_pivots}
        on.click={editor.change(edits.add_pivot(@machine))}
      >
        <Icon name={icons.plus}/>"Add a pivot"
      </button>
    </header>
    for index, spot in @machine.pivots key index {
      <PivotRow editor={editor} index={index} spot={spot}/>
    }
    <PartRow editor={editor} node={:crank}>
      <div class="fields">
        <span class="fixed-anchor">"from P1"</span>
        <LengthField
          label="Crank length"
          length={@machine.crank}
          on.change={editor.change(Machine { ..@machine, crank: value })}
        />
      </div>
    </PartRow>
    <header>
      <h2>"Joints"</h2>
      <button
        class="small"
        disabled={@machine.joints.size >= max_joints}
        on.click={editor.change(edits.add_joint(@machine))}
      >
        <Icon name={icons.plus}/>"Add a joint"
      </button>
    </header>
    if @machine.joints.is_empty() {
      <p class="muted">"A crank by itself only draws a circle."</p>
    }
    for index, joint in @machine.joints key index {
      <JointRow
        editor={editor}
        pose={pose}
        index={index}
        joint={joint}
        is_stopped={stopped == index}
      />
    }
  </div>
}

view PivotRow(editor: editor, index: Size, spot: Spot) {
  live name = Node.pivot(index).label()

  fn move_to(moved: Spot) {
    editor.change(edits.with_pivot(editor.machine, index, moved))
  }

  <PartRow editor={editor} node={:pivot(index)}>
    <div class="fields">
      <label>
        "x"
        <NumberField
          label="{@name} x"
          number={spot.x}
          least={0}
          most={board_width}
          on.change={move_to(Spot { ..spot, x: value })}
        />
      </label>
      <label>
        "y"
        <NumberField
          label="{@name} y"
          number={spot.y}
          least={0}
          most={board_height}
          on.change={move_to(Spot { ..spot, y: value })}
        />
      </label>
    </div>
  </PartRow>
}

view JointRow(editor: editor, pose: Pose, index: Size, joint: Joint, is_stopped: Bool) {
  live name = Node.joint(index).label()
  live earlier = editor.machine.nodes_before(index)
  live first = joint.first.anchor
  live second = joint.second.anchor

  fn set(changed: Joint) {
    editor.change(edits.with_joint(editor.machine, index, changed))
  }

  // Picking the point that the other bar hangs from swaps the two.
  fn rehang(a: Node, b: Node) {
    (new_first, new_second) = if a == b { (@second, @first) } else { (a, b) }
    editor.change(edits.rehang(editor.machine, pose, index, new_first, new_second))
  }

  <PartRow editor={editor} node={:joint(index)} class.stopped={is_stopped}>
    <BarFields
      name="{@name} first"
      bar={joint.first}
      choices={@earlier}
      on.anchor={rehang(value, @second)}
      on.length={set(Joint { ..joint, first: Bar { anchor: @first, length: value } })}
    />
    <BarFields
      name="{@name} second"
      bar={joint.second}
      choices={@earlier}
      on.anchor={rehang(@first, value)}
      on.length={set(Joint { ..joint, second: Bar { anchor: @second, length: value } })}
    />
    <select
      aria-label="{@name} side"
      value={joint.side}
      on.change={set(Joint { ..joint, side: value })}
    >
      for side in Side.all {
        <option value={side.name}>"{side.name} of {@first.label()} → {@second.label()}"</option>
      }
    </select>
  </PartRow>
}

view BarFields(name: Str, bar: Bar, choices: [Node], on.anchor: Node, on.length: Length) {
  <div class="fields">
    <label>
      "from"
      <select
        aria-label="{name} anchor"
        value={bar.anchor.label()}
        on.change={
          if choices.first_where(node => node.label() == value) is some(node) { on.anchor(node) }
        }
      >
        for node in choices key node.label() {
          <option value={node.label()}>{node.label()}</option>
        }
      </select>
    </label>
    <LengthField label="{name} length" length={bar.length} on.change={on.length(value)}/>
  </div>
}

view LengthField(label: Str, length: Length, on.change: Length) {
  <label>
    <NumberField
      label={label}
      number={length}
      least={shortest_bar}
      most={longest_bar}
      on.change={on.change(value)}
    />
    "mm"
  </label>
}

// It goes back to `number` if what's typed is refused.
view NumberField(label: Str, number: Mm, least: Mm, most: Mm, on.change: Mm) {
  fn enter(text: Str) {
    if Mm.read(text) is some(typed) and least <= typed <= most { return on.change(typed) }
    toasts.show("{label} has to be from {least} to {most}, to one decimal place.", kind: :warning)
  }

  <input
    type="number"
    step="any"
    aria-label={label}
    value={number.text()}
    on.change={enter(value)}
  />
}

// A point's name, its fields, and its buttons for taking the pen and for removing it.
view PartRow(editor: editor, node: Node, children: view(), ...div) {
  live has_pen = editor.machine.pen == node
  live reason = edits.why_needed(editor.machine, node)

  <div class="part" role="group" aria-label={node.label()} ...>
    <b class="tag" class.pen={@has_pen}>{node.label()}</b>
    <div>children()</div>
    <div class="part-buttons">
      if node is not :pivot(_) {
        <button
          class="ghost icon small"
          aria-label="Put the pen on {node.label()}"
          aria-pressed={@has_pen}
          data-tip="Put the pen here"
          on.click={editor.change(Machine { ..editor.machine, pen: node })}
        >
          <Icon name={icons.pen_tool}/>
        </button>
      }
      if node != :crank and node != :pivot(0) {
        <button
          class="ghost icon small"
          aria-label="Remove {node.label()}"
          data-tip="Remove"
          on.click={
            if @reason is some(why) {
              toasts.show("{node.label()} can't be removed. {why}")
            } else {
              editor.change(edits.remove(editor.machine, node))
            }
          }
        >
          <Icon name={icons.trash}/>
        </button>
      }
    </div>
  </div>
}
