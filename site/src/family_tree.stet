// A contest's entries, by who copied whom.
import router
import extra/tree_view
import extra/viewers/trees
import ../../src/standings { Standing }
import ./designer { Designer }

// Each copy is under the entry that it was made from, if that's in this contest.
pub view FamilyTree(standings: List<Standing>) {
  live outline = trees.from_records(
    standings.sorted_by(it => it.number),
    it => trees.Item { id: "{it.number}", label: "{it.title} by {it.designer}", starts_open: true },
    it => it.source.map(source => "{source}"),
  )
  live tree =
    tree_view.tree(@outline, selects_branches: true, on.select: router.push("/entries/{value}"))

  live by_id = Map.of(standings, it => ("{it.number}", it))
  live repeated = repeated_titles(standings)

  if standings.is_empty() {
    <p class="empty">"Each copy will show here, under the entry that it was made from."</p>
  } else {
    <tree_view.Rows tree={@tree} label="Family tree" class="family-tree">
      view row(it) {
        <tree_view.TreeRow tree={@tree} row={it}>
          if @by_id.get(it.id) is some(standing) {
            source = if standing.source is some(number) { @by_id.get("{number}") } else { none }
            <TreeEntry standing={standing} source={source} repeated={@repeated}/>
          }
        </tree_view.TreeRow>
      }
    </tree_view.Rows>
  }
}

// Deep rows all have the same indent, so each names its source.
view TreeEntry(standing: Standing, source: read Standing?, repeated: Set<Text>) {
  <span class="tree-entry">
    <EntryName standing={standing} repeated={repeated}/>
    " by "
    <Designer byline={standing.designer}/>
    " "
    <span class="muted">"{standing.score}"</span>
    if source is some(copied) {
      " "
      <small class="muted">"Copied from "<EntryName standing={copied} repeated={repeated}/></small>
    }
  </span>
}

// The entry's number tells it from others that have its title.
view EntryName(standing: Standing, repeated: Set<Text>) {
  <bdi class="title">{standing.title}</bdi>
  if repeated.has(shown_title(standing)) { " "<i class="muted">"(entry {standing.number})"</i> }
}

// A page shows a run of spaces as one.
fn shown_title(standing: Standing) -> Text { standing.title.words().list().join(" ") }

fn repeated_titles(standings: [Standing]) -> Set<Text> {
  var seen = Set<Text>(), repeated = Set<Text>()
  for title in standings.map(shown_title) {
    if seen.has(title) { repeated.add(title) } else { seen.add(title) }
  }

  repeated
}
