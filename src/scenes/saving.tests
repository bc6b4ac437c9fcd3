// Whatever a player, their other device and the network do, the workbench tells the truth about
// what is saved, and isn't left with work that isn't.
import calls { Edit }
import test_server
import test_tabs { BrowserTab, css }
import server/scenarios { TestClient, becomes_true, wait }
import /share/geometry { Mm }
import /share/machine { compass, fitted_lambda }
import ../drafts
import ../main { play }
import ../contests { on_line, on_square }
import ./helpers { open_workbench, press_at, release_at, saved_machine, set, shown_miss }

with scenarios, test_tabs

test "changes are saved once and in order, whatever the network does" {
  play(() => {
    (ann, tab) = open_workbench(compass(50), on_square)
    tab.set_network(each(:lost_request(1), :lost_reply(1), :late_request(3s), :repeat(5s)))
    for length in ["51", "52", "53"] { set(tab, "Crank length", length) }
    wait(45s)
    expect tab.is_visible("Saved") and tab.value("Crank length") == "53.0"
    expect saved_machine(ann) == compass(53)
    tab.click("Undo")
    expect tab.value("Crank length") == "52.0"
  })
}

test "work that's done in an outage stays on the screen, and can be saved afterward" {
  play(() => {
    (ann, tab) = open_workbench(compass(50), on_square)
    tab.set_network(:offline)
    set(tab, "Crank length", "60")
    wait(1m)
    expect tab.is_visible("Not saved") and tab.value("Crank length") == "60.0"
    tab.set_network(:ok)
    tab.click("My workshop")
    expect tab.browser_messages() == ["Your latest changes haven't been saved. Leave anyway?"]
    tab.click("Save again")
    expect tab.is_visible("Saved") and saved_machine(ann) == compass(60)
  })
}

// ## Two tabs

const clash = "This draft has been changed in another tab, so your change wasn't saved."

fn change_elsewhere(ann: TestClient, crank: Mm) {
  draft = copy ann.send(Server.drafts.mine())[0]
  _ = ann.send(Server.drafts.save(draft.id, Edit.of(draft.machine, compass(crank))))
}

test "a second tab follows the first" {
  play(() => {
    (ann, laptop) = open_workbench(compass(50), on_square)
    phone = ann.open_tab(laptop.address(), browser: "phone")
    set(laptop, "Crank length", "60")
    expect becomes_true(5s, () => phone.value("Crank length") == "60.0")
    set(phone, "Crank length", "50")
    expect becomes_true(5s, () => laptop.value("Crank length") == "50.0")
  })
}

test "if two tabs change a draft at once, the later one asks which to keep" {
  play(() => {
    (ann, laptop) = open_workbench(compass(50), on_square)
    phone = ann.open_tab(laptop.address(), browser: "phone")
    phone.set_network(:late_request(2s))
    set(phone, "Crank length", "70")
    set(laptop, "Crank length", "60")
    wait(5s)
    phone.set_network(:ok)
    expect saved_machine(ann) == compass(60) and phone.is_visible("Not saved")
    (choice, kept) = each(("Keep this one", compass(70)), ("Use the other", compass(60)))
    phone.click(choice)
    expect saved_machine(ann) == kept and phone.value("Crank length") == "{kept.crank}"
  })
}

test "a tab that undoes its side of a clash shows the other tab's machine" {
  play(() => {
    (ann, laptop) = open_workbench(compass(50), on_square)
    phone = ann.open_tab(laptop.address(), browser: "phone")
    phone.set_network(:late_request(2s))
    set(phone, "Crank length", "70")
    set(laptop, "Crank length", "60")
    wait(5s)
    phone.set_network(:ok)
    phone.click("Undo")
    expect phone.is_visible("Saved") and saved_machine(ann) == compass(60)
    expect phone.value("Crank length") == "60.0"
  })
}

test "another tab's change that comes as a point is held is asked about" {
  play(() => {
    (ann, tab) = open_workbench(compass(50), on_square)
    press_at(tab, (200.0, 150.0))
    change_elsewhere(ann, 27)
    wait(3s)
    release_at(tab, (204.0, 150.0))
    expect tab.is_visible(clash) and saved_machine(ann) == compass(27)
  })
}

test "so is one that comes as a length is being typed" {
  play(() => {
    (ann, tab) = open_workbench(compass(50), on_square)
    tab.type("Crank length", "28")
    change_elsewhere(ann, 27)
    wait(3s)
    tab.press("enter")
    expect tab.is_visible(clash) and saved_machine(ann) == compass(27)
  })
}

// ## Any moves, on a bad network

type Trouble = slow_request | slow_reply | outage
type Move = change | undo | change_elsewhere | pause | leave
type Moves = List<Move> where 3 <= it.size <= 6

fn is_at_workbench(tab: BrowserTab) -> Bool { tab.address().starts_with("/drafts/") }

test "what's on the workbench is saved, or is still there and says that it isn't" (
  trouble: Trouble,
  moves: Moves,
) {
  play(() => {
    (ann, tab) = open_workbench(compass(50), on_square)
    tab.set_network(match trouble {
      :slow_request => :late_request(1s)
      :slow_reply => :late_reply(1s)
      :outage => :offline
    })

    // `replaced` has the cranks that the server had when the other device saved over them.
    var shown = "50.0", replaced = List<Text>()
    for i, move in [Move.change] + moves {
      if not is_at_workbench(tab) { break }
      crank = Mm.units(600 + 10 * i)
      match move {
        :change => set(tab, "Crank length", "{crank}")
        :undo => if tab.is_enabled("Undo") { tab.click("Undo") }
        :change_elsewhere => {
          replaced.push("{saved_machine(ann).crank}")
          change_elsewhere(ann, crank)
        }
        :pause => wait(40s)
        :leave => tab.click("Your account")
      }

      if move is :change | :undo { shown = tab.value("Crank length") }
    }

    wait(40s)
    tab.set_network(:ok)
    wait(40s)
    saved = "{saved_machine(ann).crank}"
    if not is_at_workbench(tab) {
      expect saved == shown or replaced.has(shown)
    } else if tab.is_visible("Saved") {
      expect tab.value("Crank length") == saved
    } else {
      expect tab.is_visible("Not saved") and tab.value("Crank length") == shown
    }
  })
}

// ## A save that arrives, and whose replies are lost

fn lose_replies_to(crank: Str, tab: BrowserTab) {
  tab.set_network(:lost_reply(test_server.every_time), only: "drafts/save")
  set(tab, "Crank length", crank)
  expect becomes_true(2m, () => tab.is_visible("Not saved"))
}

test "a player goes on from their own save, though its replies were lost" {
  play(() => {
    (ann, tab) = open_workbench(fitted_lambda(), on_line)
    lose_replies_to("29", tab)
    expect saved_machine(ann).crank == 29
    tab.set_network(:ok)
    (step, crank, miss) = each(
      ("Undo", "30.0", "5.50 mm"),
      ("Save again", "29.0", "5.98 mm"),
      ("28", "28.0", "6.51 mm"),
    )
    if step == "28" { set(tab, "Crank length", step) } else { tab.click(step) }
    for _ in 0..2 {
      wait(5s)
      expect tab.value("Crank length") == crank and shown_miss(tab) == miss
      expect tab.is_visible("Saved") and not tab.screen().contains("another tab")
      tab.reload()
    }
  })
}

test "another tab's change on top of that save is asked about, even if it only takes it back" {
  play(() => {
    (ann, tab) = open_workbench(fitted_lambda(), on_line)
    phone = ann.open_tab(tab.address(), browser: "phone")
    (theirs, is_early) = (each("27.0", "30.0"), each(true, false))
    tab.set_network(:lost_reply(test_server.every_time), only: "drafts/save")
    set(tab, "Crank length", "29")
    wait(if is_early { 5s } else { 1m })
    expect phone.value("Crank length") == "29.0" and tab.is_visible("Saving…") == is_early
    set(phone, "Crank length", theirs)
    expect becomes_true(2m, () => tab.is_visible("Not saved"))
    tab.set_network(:ok)
    set(tab, "Crank length", "28")
    wait(5s)
    expect tab.is_visible(clash) and "{saved_machine(ann).crank}" == theirs
    tab.click("Keep this one")
    expect tab.is_visible("Saved") and saved_machine(ann).crank == 28
  })
}

// ## Who is blamed, whatever becomes of each save

type Fate = answered | replies_lost | requests_lost | outage
type Deed = change | undo | redo | save_again | change_elsewhere
data Turn { deed: Deed, fate: Fate, is_waited_for: Bool }
type Turns = List<Turn> where 3 <= it.size <= 6

fn arrange(fate: Fate, tab: BrowserTab) {
  always = test_server.every_time
  match fate {
    :answered => tab.set_network(:ok)
    :replies_lost => tab.set_network(:lost_reply(always), only: "drafts/save", optional: true)
    :requests_lost => tab.set_network(:lost_request(always), only: "drafts/save", optional: true)
    :outage => tab.set_network(:offline)
  }
}

fn click_if_offered(tab: BrowserTab, button: Str) {
  if tab.is_visible(button) and tab.is_enabled(button) { tab.click(button) }
}

test "another tab is blamed for its own changes alone, and none is overwritten unseen" (
  first_fate: Fate,
  turns: Turns,
) {
  set_time_limit(5m)
  play(() => {
    (ann, tab) = open_workbench(compass(50), on_square)
    first = Turn { deed: :change, fate: first_fate, is_waited_for: true }
    mend = Turn { deed: :save_again, fate: :answered, is_waited_for: true }

    // `unseen` is the other tab's crank, until this tab has shown it as saved.
    var shown = "50.0", unseen: Text? = none
    for i, turn in [first] + turns + [mend, mend] {
      arrange(turn.fate, tab)
      if unseen == tab.value("Crank length") and tab.is_visible("Saved") {
        (shown, unseen) = (tab.value("Crank length"), none)
      }

      crank = Mm.units(600 + 10 * i)
      match turn.deed {
        :change => set(tab, "Crank length", "{crank}")
        :undo => click_if_offered(tab, "Undo")
        :redo => click_if_offered(tab, "Redo")
        :save_again => click_if_offered(tab, "Save again")
        :change_elsewhere => {
          change_elsewhere(ann, crank)
          unseen = "{crank}"
        }
      }

      if turn.deed is not :change_elsewhere { shown = tab.value("Crank length") }
      wait(if turn.is_waited_for { 1m } else { 1s })
      (now_shown, saved) = (tab.value("Crank length"), "{saved_machine(ann).crank}")
      if unseen is some(theirs) {
        expect saved == theirs
      } else {
        expect not tab.is_visible(clash) and now_shown == shown
        if tab.is_visible("Saved") { expect saved == shown }
      }
    }

    if unseen is not none { tab.click("Keep this one") }
    expect tab.is_visible("Saved") and "{saved_machine(ann).crank}" == shown
  })
}
