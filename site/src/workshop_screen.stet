// A player's own drafts and entries.
import widgets/relative_time { RelativeTime }
import ../../src/drafts { ListedDraft }
import ../../src/entries
import ./contest_status { ContestStatus }
import ./designer { Designer }
import ./drawing/sheet { Thumbnail }
import ./layout { Shell }
import ./prospects { Progress }
import ./ranking_table { RankingTable }

view WorkshopScreen() at "/workshop" in Shell {
  live my_drafts = await Server.drafts.mine()
  live entered = await Server.entries.mine()

  <title>"My workshop"</title>
  <main class="flow">
    <header>
      <hgroup>
        <h1>"My workshop"</h1>
        <p>"Nobody else can see your drafts until you publish them."</p>
      </hgroup>
    </header>
    if @my_drafts.is_empty() {
      <p class="empty">
        <span>
          "You have no drafts. "
          <a href="/">"Pick a contest"</a>
          ", and design a machine or copy one."
        </span>
      </p>
    }
    <ul class="tiles" aria-label="Drafts">
      for draft in @my_drafts { <DraftCard draft={draft}/> }
    </ul>
    for group in @entered key group.contest.number {
      <section>
        <header>
          <h2>
            "Your entries in "
            <a href="/contests/{group.contest.number}">{group.contest.notice.title}</a>
          </h2>
          <ContestStatus contest={group.contest}/>
        </header>
        <RankingTable
          standings={group.standings}
          target={group.contest.challenge.target}
          has_search={false}
        />
      </section>
    }
  </main>
}

view DraftCard(draft: ListedDraft) {
  <li class="tile">
    <Thumbnail target={draft.contest.challenge.target} machine={draft.machine}/>
    <div>
      <h3><a href="/drafts/{draft.id}">{draft.contest.notice.title}</a></h3>
      <p class="progress">
        <Progress machine={draft.machine} challenge={draft.contest.challenge}/>
      </p>
      if draft.source is some(source) {
        <p class="muted">"Copied from {source.title} by "<Designer byline={source.designer}/></p>
      }
      <p class="muted">"Edited " <RelativeTime at={draft.edited} is_past={true}/></p>
    </div>
  </li>
}
