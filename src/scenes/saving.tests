// Whatever a player, their other device and the network do, the workbench tells the truth about
// what is saved, and isn't left with work that isn't.
import calls { Edit }
import test_tabs { BrowserTab }
import server/scenarios { TestClient, wait }
import /share/geometry { Mm }
import /share/machine { compass }
import ../drafts
import ../main { play }
import ./workbench { open_workbench, saved_machine, set }

with scenarios, test_tabs

type Trouble = slow_request | slow_reply | outage
type Move = change | undo | change_elsewhere | pause | leave
type Moves = List<Move> where 3 <= it.size <= 6

fn change_elsewhere(ann: TestClient, crank: Mm) {
  draft = copy ann.send(Server.drafts.mine())[0]
  _ = ann.send(Server.drafts.save(draft.id, Edit.of(draft.machine, compass(crank))))
}

fn is_at_workbench(tab: BrowserTab) -> Bool { tab.address().starts_with("/drafts/") }

test "what's on the workbench is saved, or is still there and says that it isn't" (
  trouble: Trouble,
  moves: Moves,
) {
  play(() => {
    (ann, tab) = open_workbench(compass(50))
    tab.set_network(match trouble {
      :slow_request => :late_request(1s)
      :slow_reply => :late_reply(1s)
      :outage => :offline
    })

    // `replaced` has the cranks that the server had when the other device saved over them.
    var shown = "50.0", replaced = List<Text>()
    for i, move in [Move.change] + moves {
      if not is_at_workbench(tab) { break }
      crank = Mm.units(600 + 10 * i)
      match move {
        :change => set(tab, "Crank length", "{crank}")
        :undo => if tab.is_enabled("Undo") { tab.click("Undo") }
        :change_elsewhere => {
          replaced.push("{saved_machine(ann).crank}")
          change_elsewhere(ann, crank)
        }
        :pause => wait(40s)
        :leave => tab.click("Your account")
      }

      if move is :change | :undo { shown = tab.value("Crank length") }
    }

    wait(40s)
    tab.set_network(:ok)
    wait(40s)
    saved = "{saved_machine(ann).crank}"
    if not is_at_workbench(tab) {
      expect saved == shown or replaced.has(shown)
    } else if tab.is_visible("Saved") {
      expect tab.value("Crank length") == saved
    } else {
      expect tab.is_visible("Not saved") and tab.value("Crank length") == shown
    }
  })
}
