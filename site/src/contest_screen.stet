// One contest: its target, its ranking, and the machine that's in the lead.
import icons { Icon }
import router
import widgets/relative_time { RelativeTime }
import widgets/tabs
import ../../src/contests { ShownContest }
import ../../src/drafts { ListedDraft }
import ../../src/entries
import ../../src/standings { Standing }
import ./contest_status { ContestStatus, PenRule }
import ./designer { Designer }
import ./drawing/frame { Frame }
import ./drawing/playback { Playback }
import ./drawing/sheet { Line, Sheet }
import ./family_tree { FamilyTree }
import ./host_tools { HostTools }
import ./layout { Shell }
import ./prospects { Progress }
import ./ranking_table { RankingTable }
import ./workbench/starter { starter_for }

table Tab | label: Str {
  ranking | "Ranking"
  family  | "Family tree"
}

view ContestScreen(number: Int, edit tab: Tab = :ranking) at "/contests/{number}" in Shell {
  live contest = await Server.contests.one(number)
  live standings = await Server.entries.ranking(number)
  live my_drafts = await Server.drafts.mine()
  live target = @contest.challenge.target

  <title>{@contest.notice.title}</title>
  <main class="flow">
    <header>
      <hgroup>
        <h1>{@contest.notice.title}</h1>
        <p class="row">"Hosted by {@contest.host}" <ContestStatus contest={@contest}/></p>
      </hgroup>
      if @contest.is_open {
        if @contest.may_manage { <HostTools contest={@contest}/> }
        <button
          class="primary"
          on.click={
            id = await Server.drafts.start(number, starter_for(@target))
            router.push("/drafts/{id}")
          }
        >
          <Icon name={icons.wrench}/>"Design a machine"
        </button>
      }
    </header>
    if not @contest.notice.brief.is_blank() { <p class="prose">{@contest.notice.brief}</p> }
    <div class="contest-columns">
      <div class="side-column">
        <Showcase contest={@contest} leader={@standings.first()}/>
        <MyDrafts drafts={@my_drafts.filter(draft => draft.contest.number == number)}/>
        <Terms contest={@contest}/>
      </div>
      <div class="stack">
        <tabs.Tabs
          id="entries"
          aria-label="Entries"
          items={Tab.all}
          selected={@tab}
          on.select={@tab = value}
        >
          view label(it) { {it.label} }
        </tabs.Tabs>
        <tabs.Panel id="entries">
          match @tab {
            :ranking => <RankingTable standings={@standings} target={@target}/>
            :family => <FamilyTree standings={@standings}/>
          }
        </tabs.Panel>
      </div>
    </div>
  </main>
}

// The leader's machine, or the bare target until there's a leader.
view Showcase(contest: ShownContest, leader: Standing?) {
  live target = contest.challenge.target

  if leader is some(best) {
    <div>
      <h2>
        if contest.is_open { "In the lead: " } else { "The winner: " }
        <a href="/entries/{best.number}">"{best.title} by "<Designer byline={best.designer}/></a>
      </h2>
      <Playback machine={best.machine} target={@target} label="The best machine, drawing its path"/>
    </div>
  } else {
    <div class="stage">
      <Sheet frame={Frame.around(@target.path())} role="img" aria-label="The target">
        <Line class="target" points={@target.path()}/>
      </Sheet>
    </div>
  }
}

view MyDrafts(drafts: [ListedDraft]) {
  if not drafts.is_empty() {
    <div class="my-drafts">
      <h2>"Your drafts"</h2>
      <ul class="list">
        for draft in drafts {
          <li>
            <a href="/drafts/{draft.id}">
              <Progress machine={draft.machine} challenge={draft.contest.challenge}/>
            </a>
            <RelativeTime class="muted end" at={draft.edited} is_past={true}/>
          </li>
        }
      </ul>
    </div>
  }
}

view Terms(contest: ShownContest) {
  live corners = contest.challenge.target.corners

  <div class="stack terms">
    <p>
      "A score is the average gap between the pen's path and the target, plus {contest.challenge.bar_price} for each bar. The lowest wins."
    </p>
    <PenRule challenge={contest.challenge}/>
    <details>
      <summary>"The target's {@corners.size} points"</summary>
      <ol class="corners">
        for i, corner in @corners key i { <li>"{corner.x}, {corner.y}"</li> }
      </ol>
    </details>
  </div>
}
