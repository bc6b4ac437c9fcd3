// The first screen, which lists the contests.
import icons { Icon }
import ../../src/account
import ../../src/contests { ListedContest }
import ./contest_status { ContestStatus }
import ./designer { Designer }
import ./drawing/sheet { Thumbnail }
import ./layout { Shell }

view ContestsScreen() at "/" in Shell {
  live listed = await Server.contests.list()
  live is_staff = await Server.account.is_staff()
  live open = @listed.filter(it => it.contest.is_open)
  live closed = @listed.filter(it => not it.contest.is_open)

  <main class="flow">
    <header>
      <hgroup>
        <h1>"Contests"</h1>
        <p>"Pick a path, and build a machine that draws it with one turn of a crank."</p>
      </hgroup>
      if @is_staff {
        <a class="button primary" href="/post"><Icon name={icons.plus}/>"Post a contest"</a>
      }
    </header>
    if @open.is_empty() {
      <p class="empty">
        "No contest is open right now. "
        if @is_staff {
          "Post a path for the players to draw."
        } else {
          "A host will post the next one here."
        }
      </p>
    }
    <ContestCards aria-label="Open contests" listed={@open}/>
    if not @closed.is_empty() {
      <section>
        <h2>"Closed"</h2>
        <ContestCards aria-label="Closed contests" listed={@closed}/>
      </section>
    }
  </main>
}

view ContestCards(listed: [ListedContest], ...ul) {
  <ul class="tiles" ...>
    for it in listed key it.contest.number { <ContestCard listed={it}/> }
  </ul>
}

view ContestCard(listed: ListedContest) {
  live contest = listed.contest

  <li class="tile">
    <Thumbnail target={@contest.challenge.target} machine={listed.leader?.machine}/>
    <div>
      <h3><a href="/contests/{@contest.number}">{@contest.notice.title}</a></h3>
      <p class="muted">
        "Hosted by {@contest.host} · {listed.entry_count.with_noun("entry", "entries")}"
      </p>
      <p class="leader">
        if listed.leader is some(leader) {
          <Icon name={icons.trophy}/>
          <span>
            <Designer byline={leader.designer}/>
            " {if @contest.is_open { "leads" } else { "won" }} with {leader.score}"
          </span>
        } else if @contest.is_open {
          "Be the first to enter."
        }
      </p>
      <ContestStatus contest={@contest}/>
    </div>
  </li>
}
