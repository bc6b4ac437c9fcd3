// Where a player designs a machine.
import calls
import widgets/shortcuts
import ../../../src/contests
import ../../../src/drafts { ShownDraft }
import ../../../src/entries
import /share/motion
import /share/scoring
import ../credit_list { CreditList }
import ../drawing/crank { CrankControls, crank }
import ../drawing/sheet { Legend }
import ../layout { BackLink, Shell }
import ../score_card { ScoreCard }
import ./canvas { Canvas }
import ./duplicating { DuplicateMenu }
import ./editor { editor }
import ./finishing { DeleteButton, PublishButton }
import ./parts_panel { PartsPanel }
import ./saver { SaveProblem, SaveState, saver }
import ./stroke_panel { StrokePanel }
import ./tools { Tools, commands, run_shortcut }
import ./unsaved_work { GuardedFields, guard }
import ./verdict { LiftingReport, Prospects, StopReport, TwinReport, twin_among }

// A screen starts over if Back finds its results out of date, and goes if they're refused. Unsaved
// work has to outlast both, so the workbench is in a layout, and the screen only waits for it.
view DraftLayout(id: Text, children: view()) at "/drafts/{id}" in Shell {
  live latest = Server.drafts.one(id)
  live last_seen = calls.keep_previous(@latest)

  children()
  if @last_seen.value is some(draft) {
    <Workbench key={draft.id} draft={draft} is_gone={@latest.failure?.kind == :not_found}/>
  }
}

view WorkbenchScreen(id: Text) at "/drafts/{id}" in DraftLayout {
  live _draft = await Server.drafts.one(id)
  live _open_contests = await Server.contests.open_ones()

  <title>"Workbench"</title>
}

// A draft that `is_gone` has been published or deleted.
view Workbench(draft: ShownDraft, is_gone: Bool) {
  live open_contests = Server.contests.open_ones()
  live rivals = Server.entries.ranking(draft.contest.number)
  live editing = editor(draft.machine, unsaved_work.is_closing, on.change: @saving.save())
  live saving = saver(draft, @editing)
  live guarding = guard(@saving, is_gone)
  live machine = @editing.machine
  live challenge = draft.contest.challenge
  live run = motion.turn(@machine)
  live gaps = if @run.stop is none {
    scoring.gaps(@run.trace(@machine), @challenge.target)
  } else {
    []
  }

  live is_allowed = @challenge.allows(@machine)
  live miss = if @run.stop is none and @is_allowed { some(scoring.miss_of(@gaps)) } else { none }
  live twin = if @rivals is some(known) { twin_among(known, @machine) } else { none }
  live turning = crank(stop_angle: @run.stop?.angle, starts_turning: false)
  live pose = @run.pose_at(@turning.angle)
  var shows_gaps = false
  var keys = shortcuts.Listener()

  if @guarding.has_given_way { return }
  <main
    class="flow workbench"
    on.keydown={
      if @keys.press(event, commands) is some(shortcut) {
        run_shortcut(shortcut, @editing, @turning)
      }
    }
  >
    <header>
      <hgroup>
        <BackLink contest={draft.contest}/>
        <h1>"Workbench"</h1>
      </hgroup>
      <SaveState saver={@saving}/>
      <DuplicateMenu
        draft={draft}
        editor={@editing}
        guard={@guarding}
        open_contests={@open_contests else []}
      />
      <DeleteButton draft={draft} editor={@editing} saver={@saving}/>
      <PublishButton draft={draft} editor={@editing} saver={@saving} has_score={@miss is not none}/>
    </header>
    <SaveProblem saver={@saving}/>
    <GuardedFields class="stage-and-side" guard={@guarding}>
      <div class="stage">
        <Canvas
          editor={@editing}
          crank={@turning}
          run={@run}
          target={@challenge.target}
          gaps={if @shows_gaps { @gaps } else { [] }}
        >
          <Tools editor={@editing}/>
        </Canvas>
        <CrankControls crank={@turning}/>
        <Legend machine={@machine} shows_gaps={edit @shows_gaps}/>
      </div>
      <div class="side-column">
        <div class="stack judgment" role="status">
          <ScoreCard miss={@miss} bars={@machine.bar_count()} bar_price={@challenge.bar_price}/>
          if not @is_allowed { <LiftingReport/> }
          if @run.stop is some(stop) {
            <StopReport machine={@machine} stop={stop} on.turn={@turning.set(stop.angle)}/>
          } else if not draft.contest.is_open {
            <p class="alert warning verdict">
              "The contest has closed. You can go on tinkering, but you can't publish."
            </p>
          } else if @twin is some(twin) {
            <TwinReport twin={twin}/>
          } else if @miss is some(miss) and @rivals is some(known) {
            <Prospects
              miss={miss}
              bars={@machine.bar_count()}
              bar_price={@challenge.bar_price}
              rivals={known}
            />
          }
        </div>
        <StrokePanel editor={@editing} challenge={@challenge}/>
        <PartsPanel editor={@editing} pose={@pose} stopped={@run.stop?.joint}/>
        if not draft.credits.is_empty() {
          <div>
            <h2>"Built on"</h2>
            <CreditList class="chain" credits={draft.credits}/>
          </div>
        }
      </div>
    </GuardedFields>
  </main>
}
