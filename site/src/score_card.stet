import /share/contest { BarPrice, Score }
import /share/scoring { score_of }

// A score, and the sum that gives it. `miss` is none for a machine that stops.
pub view ScoreCard(miss: Score?, bars: Int, bar_price: BarPrice) {
  <dl class="score-card">
    <div>
      <dt>"Miss"</dt>
      <dd>
        if miss is some(gap) { "{gap}" <small>" mm"</small> } else { "–" }
      </dd>
    </div>
    <div>
      <dt>"{bars.with_noun("bar")} at {bar_price}"</dt>
      <dd>"{bar_price * bars}"</dd>
    </div>
    <div>
      <dt>"Score"</dt>
      <dd>
        if miss is some(gap) { "{score_of(gap, bars, bar_price)}" } else { "–" }
      </dd>
    </div>
  </dl>
}
