// Where a player designs a machine.
import ../../../src/drafts { ShownDraft }
import ../../../src/entries
import ../../../src/standings { Standing }
import /share/motion
import /share/scoring
import ../drawing/crank { CrankControls, crank }
import ../drawing/frame { Frame }
import ../drawing/linkage { Linkage }
import ../drawing/sheet { Gaps, Legend, Line, Sheet }
import ../layout { BackLink, Shell }
import ../score_card { ScoreCard }
import ./editor { SaveProblem, editor }
import ./parts_panel { PartsPanel }
import ./verdict { JamReport, Prospects }

view WorkbenchScreen(id: Text) at "/drafts/{id}" in Shell {
  live draft = await Server.drafts.one(id)
  live rivals = Server.entries.ranking(@draft.contest.number)

  <title>"Workbench"</title>
  <Workbench key={id} draft={@draft} rivals={@rivals}/>
}

view Workbench(draft: ShownDraft, rivals: List<Standing>?) {
  live editing = editor(draft.id, draft.machine)
  live machine = @editing.machine
  live challenge = draft.contest.challenge
  live run = motion.turn(@machine)
  live trace = @run.trace(@machine)
  live gaps = if @run.jam is none { scoring.gaps(@trace, @challenge.target) } else { [] }
  live miss = if @run.jam is none { some(scoring.miss_of(@gaps)) } else { none }
  live turning = crank(jam_angle: @run.jam?.angle, starts_turning: false)
  live pose = @run.pose_at(@turning.angle)
  live frame = Frame.fitting(@machine, @run, @challenge.target)
  var shows_gaps = false

  <main class="flow workbench">
    <header>
      <hgroup>
        <BackLink contest={draft.contest}/>
        <h1>"Workbench"</h1>
      </hgroup>
      <span class="muted save-state">
        if @editing.is_saved {
          "Saved"
        } else if @editing.problem is none {
          "Saving…"
        } else {
          "Not saved"
        }
      </span>
    </header>
    <SaveProblem editor={@editing}/>
    <div class="stage-and-side">
      <div class="stage">
        <Sheet frame={@frame} role="img" aria-label="Your machine">
          if @shows_gaps { <Gaps gaps={@gaps}/> }
          <Line class="target" points={@challenge.target.path()}/>
          <Line class="trace" points={@trace}/>
          <Linkage machine={@machine} pose={@pose} frame={@frame}/>
        </Sheet>
        <CrankControls crank={@turning}/>
        <Legend shows_gaps={edit @shows_gaps}/>
      </div>
      <div class="side-column">
        <div class="stack" role="status">
          <ScoreCard miss={@miss} bars={@machine.bar_count()} bar_price={@challenge.bar_price}/>
          if @run.jam is some(jam) {
            <JamReport machine={@machine} jam={jam}/>
          } else if @miss is some(miss) and rivals is some(known) {
            bars = @machine.bar_count()
            <Prospects
              score={scoring.score_of(miss, bars, @challenge.bar_price)}
              bars={bars}
              rivals={known}
            />
          }
        </div>
        <PartsPanel editor={@editing} pose={@pose} jammed={@run.jam?.joint}/>
      </div>
    </div>
  </main>
}
