// The first screen, which lists the contests.
import ../../src/contests
import ./layout { Shell }

view ContestsScreen() at "/" in Shell {
  live listed = await Server.contests.list()

  <main class="flow">
    <h1>"Contests"</h1>
    <ul class="list">
      for it in @listed key it.contest.number { <li>{it.contest.notice.title}</li> }
    </ul>
  </main>
}
