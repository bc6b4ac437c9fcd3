// A contest's entries, by rank.
import extra/data_table
import ../../src/standings { Standing }
import /share/target { Target }
import ./designer { Designer }
import ./drawing/sheet { Thumbnail }

pub view RankingTable(standings: List<Standing>, target: Target, has_search: Bool = true) {
  live columns = [
    data_table.column("title", "Entry", sortable: false, cell_class: "wrap", also_shows: [
      "designer",
    ]),
    data_table.column("miss", "Miss", width: 80, searchable: false),
    data_table.column("bars", "Bars", width: 80, searchable: false),
    data_table.column("score", "Score", width: 80, searchable: false),
  ]
  live table = data_table.table(standings, it => "{it.number}", @columns)

  if has_search and not standings.is_empty() {
    <div class="ranking-search"><data_table.Search table={@table}/></div>
  }
  <data_table.Table table={@table} label="Ranking" empty="Nobody has entered yet.">
    view cell(standing, field) {
      match field {
        "title" => <EntryCell standing={standing} target={target}/>
        "miss" => "{standing.miss}"
        "bars" => "{standing.bars}"
        else => <b>"{standing.score}"</b>
      }
    }
  </data_table.Table>
  if standings.size > 25 { <data_table.Footer table={@table}/> }
}

view EntryCell(standing: Standing, target: Target) {
  <div class="entry-cell">
    <span class="rank" data-rank={standing.rank}>"{standing.rank}"</span>
    <Thumbnail target={target} machine={standing.machine}/>
    <div>
      <a class="row-link" href="/entries/{standing.number}">{standing.title}</a>
      <small class="muted">
        <Designer byline={standing.designer}/>
        if standing.is_mine { " (you)" }
      </small>
    </div>
  </div>
}
