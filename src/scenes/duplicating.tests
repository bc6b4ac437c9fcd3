import test_server
import test_tabs { BrowserTab, css, role }
import server/scenarios { TestClient, becomes_true, kill, start, wait }
import /share/machine { Length, Machine, compass, fitted_lambda, four_bar, stroked }
import /share/target { upright }
import ../account { joined, signed_in }
import ../contests { lifting_on, on_line, on_line_pen_down, post_contest }
import ../drafts
import ../entries { enter }
import ../main { play }
import ./helpers {
  choices_in, duplicate, fits_phone, lifting_report, open_workbench, publish, put_down, score_card,
  set, shown_miss, stroke_angles,
}

with scenarios, test_tabs

const on_upright = lifting_on(upright)
const here = "In this contest"
const message = "This is the duplicate. The original is in My workshop."

fn straight_lambda() -> Machine { stroked(fitted_lambda(), 90, 270) }

// The most recently edited is first.
fn machines(owner: TestClient) -> List<Machine> {
  owner.send(Server.drafts.mine()).map(it => it.machine)
}

test "a duplicate opens with nothing to undo, goes its own way, and outlives its original" {
  play(() => {
    (_, tab) = open_workbench(fitted_lambda(), on_line)
    tab.click("Trim to the target")
    original = tab.address()
    expect tab.is_enabled("Undo") and choices_in(tab, "Duplicate") == [here]
    duplicate(tab)
    second = tab.address()
    expect second != original and tab.is_visible(message)
    expect shown_miss(tab) == "0.15 mm" and tab.is_disabled("Undo")
    set(tab, "Pen down to", "180")
    expect shown_miss(tab) == "7.61 mm"

    scores: List<Text> = ["Scores 8.11 with 5 bars", "Scores 0.65 with 5 bars"]
    tab.click("My workshop")
    expect tab.texts(css(".progress")) == scores
    kill()
    start([])
    tab.reload()
    expect tab.texts(css(".progress")) == scores

    tab.visit(original)
    tab.click("Delete")
    tab.click("Delete it")
    tab.click(css(".my-drafts a"))
    expect tab.address() == second and shown_miss(tab) == "7.61 mm" and not tab.is_visible(message)
  })
}

test "a draft that missed its deadline is duplicated to an open contest, and published there" {
  play(() => {
    (ann, tab) = open_workbench(stroked(compass(50), 315, 45), on_line)
    (admin, original) = (signed_in("admin"), tab.address())
    expect shown_miss(tab) == "35.16 mm"
    admin.send(Server.contests.close(1))
    admin.send(Server.contests.close(post_contest(admin, on_upright, "Old")))
    _ = post_contest(admin, on_upright, "Upright")
    wait(5s)
    expect choices_in(tab, "Duplicate") == [here, "Upright"]
    duplicate(tab, "Upright")
    expect tab.texts(css(".back")) == ["Upright"] and shown_miss(tab) == "6.19 mm"
    publish(tab, "Arc")
    expect tab.address() == "/entries/1" and score_card(tab) == ["6.19 mm", "0.10", "6.29"]

    tab.visit(original)
    expect shown_miss(tab) == "35.16 mm" and tab.is_disabled("Publish")
    duplicate(tab)
    expect tab.is_visible(message) and tab.has_text(css(".verdict"), "The contest has closed.")
    expect ann.send(Server.drafts.mine()).map(it => it.contest.number) == [1, 1]
  })
}

test "the other contests are offered newest first, for as long as they're open" {
  play(() => {
    admin = signed_in("admin")
    _ = post_contest(admin, on_upright, "Before")
    (_, tab) = open_workbench(compass(50), on_line)
    _ = post_contest(admin, on_upright, "Brief", deadline: Clock.now() + 1m)
    _ = post_contest(admin, on_upright, "Latest")
    wait(5s)
    expect choices_in(tab, "Duplicate") == [here, "Latest", "Brief", "Before"]
    wait(1m)
    expect choices_in(tab, "Duplicate") == [here, "Latest", "Before"]
  })
}

test "a duplicate keeps its stroke where the pen has to stay down, and has no score until it's down" {
  play(() => {
    _ = post_contest(signed_in("admin"), on_line_pen_down)
    (_, tab) = open_workbench(straight_lambda(), on_line)
    original = tab.address()
    duplicate(tab, "Open")
    expect stroke_angles(tab) == ("90", "270") and score_card(tab) == ["–", "0.50", "–"]
    expect tab.texts(css(".verdict")) == [lifting_report]
    tab.click(put_down)
    expect shown_miss(tab) == "5.50 mm"
    tab.back()
    expect tab.address() == original and shown_miss(tab) == "0.15 mm"
  })
}

test "a machine that jams can be duplicated" {
  play(() => {
    (_, tab) = open_workbench(four_bar(30, 60, 60, 100), on_line)
    duplicate(tab)
    expect tab.is_visible(message) and tab.is_visible("J1 jams at 126°.")
    tab.click("My workshop")
    expect tab.texts(css(".progress")) == ["J1 jams at 126°", "J1 jams at 126°"]
  })
}

test "the duplicate of a changed copy shows its credits" {
  play(() => {
    (contest, ann) = (post_contest(signed_in("admin"), on_line), joined("ann"))
    tab = ann.open_tab("/entries/{enter(joined("bo"), contest, straight_lambda(), "Lambda")}")
    tab.click("Copy and improve")
    set(tab, "Crank length", "29")
    duplicate(tab)
    expect tab.is_visible(message) and tab.value("Crank length") == "29.0"
    expect tab.texts(css(".credits p")) == ["Lambda by bo #1"]
  })
}

test "the 50th draft can be a duplicate, and the 51st is refused" {
  play(() => {
    (ann, tab) = open_workbench(compass(50), on_line)
    for _ in 0..48 { _ = ann.send(Server.drafts.start(1, compass(10))) }
    duplicate(tab)
    expect tab.is_visible(message) and machines(ann).size == 50
    fiftieth = tab.address()
    wait(10s)
    duplicate(tab)
    expect tab.is_visible("You have 50 drafts. Delete one to make room for another.")
    expect tab.address() == fiftieth and not tab.is_visible(message) and machines(ann).size == 50
  })
}

// ## Saves and replies that are late or lost

const unsaved = "Nothing was duplicated, since your latest changes haven't been saved."

fn with_crank(crank: Length) -> Machine { Machine { ..straight_lambda(), crank } }

test "a change that's still being saved is waited for" {
  play(() => {
    (ann, tab) = open_workbench(straight_lambda(), on_line)
    original = tab.address()
    tab.set_network(each(:late_request(1s), :late_reply(1s), :lost_request(2), :lost_reply(2)))
    tab.type("Crank length", "29")
    duplicate(tab)
    expect tab.is_visible("Saving…") and tab.address() == original
    expect becomes_true(30s, () => tab.is_visible(message))
    expect shown_miss(tab) == "0.94 mm" and machines(ann) == [with_crank(29), with_crank(29)]
    tab.visit(original)
    expect shown_miss(tab) == "0.94 mm"
  })
}

test "if that save fails nothing is duplicated, then or later, until the next press" {
  play(() => {
    (ann, tab) = open_workbench(straight_lambda(), on_line)
    original = tab.address()
    tab.set_network(:offline)
    set(tab, "Crank length", "29")
    duplicate(tab)
    expect becomes_true(1m, () => tab.is_visible(unsaved))
    expect tab.is_visible("Not saved") and tab.has_text(css(".save-problem"), "server")
    tab.set_network(:ok)
    wait(1m)
    expect tab.address() == original and machines(ann) == [straight_lambda()]

    if each(true, false) {
      tab.click("Save again")
      expect tab.address() == original and machines(ann) == [with_crank(29)]
    }

    duplicate(tab)
    expect tab.is_visible(message) and machines(ann) == [with_crank(29), with_crank(29)]
  })
}

test "a tab that's behind another duplicates neither machine, and says why" {
  play(() => {
    (ann, laptop) = open_workbench(straight_lambda(), on_line)
    phone = ann.open_tab(laptop.address(), browser: "phone")
    phone.set_network(:late_request(1s))
    has_own_change = each(true, false)
    if has_own_change { set(phone, "Crank length", "29") }
    duplicate(phone)
    set(laptop, "Crank length", "28")
    wait(3s)
    expect machines(ann) == [with_crank(28)] and phone.address() == laptop.address()
    expect phone.is_visible(unsaved) == has_own_change
    expect phone.has_text(role(:alert), "changed")
  })
}

test "one press makes one draft, whatever becomes of the request or its reply" {
  play(() => {
    (ann, tab) = open_workbench(straight_lambda(), on_line)
    tab.set_network(
      each(:lost_reply(1), :lost_reply(3), :lost_request(1), :late_request(5s), :repeat(5s))
    )
    duplicate(tab)
    expect becomes_true(1m, () => tab.is_visible(message))
    wait(1m)
    expect machines(ann) == [straight_lambda(), straight_lambda()]
  })
}

test "one press makes one draft if no reply ever comes, and so does an impatient second" {
  play(() => {
    (ann, tab) = open_workbench(straight_lambda(), on_line)
    tab.set_network(:lost_reply(test_server.every_time))
    for _ in 0..2 {
      duplicate(tab)
      wait(1s)
    }

    wait(2m)
    tab.set_network(:ok)
    wait(1m)
    expect machines(ann) == [straight_lambda(), straight_lambda()]
  })
}

test "the original isn't called the duplicate while that's loading" {
  play(() => {
    (_, tab) = open_workbench(straight_lambda(), on_line)
    original = tab.address()
    set(tab, "Crank length", "29")
    tab.set_network(:lost_request(test_server.every_time), only: "drafts/one")
    duplicate(tab)
    expect becomes_true(30s, () => tab.address() != original)
    expect tab.is_disabled("Crank length") and not tab.is_visible(message)
    tab.set_network(:ok)
    expect becomes_true(30s, () => tab.is_visible(message))
    expect tab.is_disabled("Undo") and tab.is_enabled("Crank length")
  })
}

test "a change that's made after the press stays with the original, and isn't left unsaved" {
  play(() => {
    (ann, tab) = open_workbench(straight_lambda(), on_line)
    original = tab.address()
    tab.set_network(:late_reply(1s))
    duplicate(tab)
    set(tab, "Crank length", "29")
    if each(true, false) {
      expect becomes_true(5s, () => tab.is_visible(message))
      expect tab.value("Crank length") == "30.0"
    } else {
      tab.set_network(:lost_request(test_server.every_time), only: "drafts/save")
      expect becomes_true(
        2m,
        () => tab.is_visible(
          "The duplicate is in My workshop. This is the original, whose latest changes haven't been saved."
        ),
      )
      expect tab.address() == original and tab.value("Crank length") == "29.0"
      tab.set_network(:ok)
      tab.click("Save again")
    }

    expect machines(ann).map(it => it.crank).sorted() == [29, 30]
  })
}

test "a player who has gone to another screen meanwhile is left there" {
  play(() => {
    (ann, tab) = open_workbench(straight_lambda(), on_line)
    tab.set_network(:late_reply(1s))
    if each(true, false) { set(tab, "Crank length", "29") }
    duplicate(tab)
    tab.click(each("How it works", "My workshop"))
    wait(10s)
    expect not tab.address().starts_with("/drafts/") and machines(ann).size == 2
    tab.click("My workshop")
    tab.click(css(".tile:first-child a"))
    expect not tab.is_visible(message)
  })
}

// ## On a phone

test "the buttons and the choices fit a phone, however a title of 60 characters is made up" {
  play(() => {
    title = each("W".repeat(60), "The longest and straightest line that any linkage ever drew!")
    (admin, ann) = (signed_in("admin"), joined("ann"))
    (contest, _) = (post_contest(admin, on_upright, title), post_contest(admin, on_upright, title))
    tab = ann.open_tab("/drafts/{ann.send(Server.drafts.start(contest, compass(50)))}")
    tab.resize(360, 800)
    for button in ["Duplicate", "Delete", "Publish"] { expect fits_phone(tab, button) }
    expect not tab.overflows_horizontally(css("html"))
    tab.click("Duplicate")
    for part in [role(:menu), role(:menuitem, here), role(:menuitem, title)] {
      expect fits_phone(tab, part)
    }

    tab.click(role(:menuitem, title))
    expect tab.is_visible(message) and not tab.overflows_horizontally(css("html"))
  })
}
