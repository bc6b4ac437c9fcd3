// Where a player designs a machine.
import calls
import widgets/shortcuts
import ../../../src/contests
import ../../../src/drafts { ShownDraft }
import ../credit_list { CreditList }
import ../drawing/crank { CrankControls, crank }
import ../drawing/sheet { Legend }
import ../layout { BackLink, Shell }
import ../prospects { prospects }
import ../score_card { ScoreCard }
import ./canvas { Canvas }
import ./duplicating { DuplicateMenu }
import ./editor { editor }
import ./finishing { DeleteButton, PublishButton }
import ./parts_panel { PartsPanel }
import ./saver { SaveProblem, SaveState, saver }
import ./stroke_panel { StrokePanel }
import ./tools { Tools, commands, run_shortcut }
import ./unsaved_work { GuardedFields, guard }
import ./verdict { Verdict }

// A screen starts over if Back finds its results out of date, and goes if they're refused. Unsaved
// work has to outlast both, so the workbench is in a layout, and the screen only waits for it.
view DraftLayout(id: Text, children: view()) at "/drafts/{id}" in Shell {
  live latest = Server.drafts.one(id)
  live last_seen = calls.keep_previous(@latest)

  children()
  if @last_seen.value is some(draft) {
    <Workbench key={draft.id} draft={draft} is_gone={@latest.failure?.kind == :not_found}/>
  }
}

view WorkbenchScreen(id: Text) at "/drafts/{id}" in DraftLayout {
  live _draft = await Server.drafts.one(id)
  live _open_contests = await Server.contests.open_ones()

  <title>"Workbench"</title>
}

// A draft that `is_gone` has been published or deleted.
view Workbench(draft: ShownDraft, is_gone: Bool) {
  live editing = editor(draft.machine, unsaved_work.is_closing, on.change: @saving.save())
  live saving = saver(draft, @editing)
  live guarding = guard(@saving, is_gone)
  live machine = @editing.machine
  live challenge = draft.contest.challenge
  live outlook = prospects(@machine, @challenge)
  live turning = crank(stop_angle: @outlook.run.stop?.angle, starts_turning: false)
  live pose = @outlook.run.pose_at(@turning.angle)
  var shows_gaps = false
  var keys = shortcuts.Listener()

  if @guarding.has_given_way { return }
  <main
    class="flow workbench"
    on.keydown={
      if @keys.press(event, commands) is some(shortcut) {
        run_shortcut(shortcut, @editing, @turning)
      }
    }
  >
    <header>
      <hgroup>
        <BackLink contest={draft.contest}/>
        <h1>"Workbench"</h1>
      </hgroup>
      <SaveState saver={@saving}/>
      <DuplicateMenu draft={draft} editor={@editing} guard={@guarding}/>
      <DeleteButton draft={draft} editor={@editing} saver={@saving}/>
      <PublishButton
        draft={draft}
        editor={@editing}
        saver={@saving}
        has_score={@outlook.miss is not none}
      />
    </header>
    <SaveProblem saver={@saving}/>
    <GuardedFields class="stage-and-side" guard={@guarding}>
      <div class="stage">
        <Canvas
          editor={@editing}
          crank={@turning}
          run={@outlook.run}
          target={@challenge.target}
          gaps={if @shows_gaps { @outlook.gaps } else { [] }}
        >
          <Tools editor={@editing}/>
        </Canvas>
        <CrankControls crank={@turning}/>
        <Legend machine={@machine} shows_gaps={edit @shows_gaps}/>
      </div>
      <div class="side-column">
        <div class="stack judgment" role="status">
          <ScoreCard
            miss={@outlook.miss}
            bars={@machine.bar_count()}
            bar_price={@challenge.bar_price}
          />
          <Verdict
            machine={@machine}
            contest={draft.contest}
            prospects={@outlook}
            on.turn={@turning.set(value)}
          />
        </div>
        <StrokePanel editor={@editing} challenge={@challenge}/>
        <PartsPanel editor={@editing} pose={@pose} stopped={@outlook.run.stop?.joint}/>
        if not draft.credits.is_empty() {
          <div>
            <h2>"Built on"</h2>
            <CreditList class="chain" credits={draft.credits}/>
          </div>
        }
      </div>
    </GuardedFields>
  </main>
}
