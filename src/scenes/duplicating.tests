import test_tabs { BrowserTab, css, role }
import server/scenarios { TestClient, kill, start, wait }
import /share/contest { Challenge, Notice }
import /share/machine { Machine, compass, fitted_lambda, four_bar, stroked }
import /share/target { upright }
import ../account { joined, signed_in }
import ../contests { post_target }
import ../drafts
import ../entries { enter }
import ../main { play }
import ./lifting { angles, lifting_report, put_down, sum }
import ./publishing { publish }
import ./workbench { open_on_line, set }

with scenarios, test_tabs

const here = "In this contest"
const message = "This is the duplicate. The original is in My workshop."

fn straight_lambda() -> Machine { stroked(fitted_lambda(), 90, 270) }

fn duplicate(tab: BrowserTab, choice: Str = here) {
  tab.click("Duplicate")
  tab.click(role(:menuitem, choice))
}

fn choices(tab: BrowserTab) -> List<Text> {
  tab.click("Duplicate")
  offered = tab.texts(role(:menuitem))
  tab.press("escape")
  offered
}

fn post_upright(admin: TestClient, title: Str, deadline: Moment? = none) -> Int {
  challenge = Challenge { target: upright, bar_price: 0.1, pen_may_lift: true }
  admin.send(Server.contests.post(challenge, Notice { title, deadline }))
}

// The most recently edited is first.
fn machines(owner: TestClient) -> List<Machine> {
  owner.send(Server.drafts.mine()).map(it => it.machine)
}

test "a duplicate opens with nothing to undo, goes its own way, and outlives its original" {
  play(() => {
    (_, tab) = open_on_line(fitted_lambda())
    tab.click("Trim to the target")
    original = tab.address()
    expect tab.is_enabled("Undo") and choices(tab) == [here]
    duplicate(tab)
    second = tab.address()
    expect second != original and tab.is_visible(message)
    expect sum(tab)[0] == "0.15 mm" and tab.is_disabled("Undo")
    set(tab, "Pen down to", "180")
    expect sum(tab)[0] == "7.61 mm"

    scores: List<Text> = ["Scores 8.11 with 5 bars", "Scores 0.65 with 5 bars"]
    tab.click("My workshop")
    expect tab.texts(css(".progress")) == scores
    kill()
    start([])
    tab.reload()
    expect tab.texts(css(".progress")) == scores

    tab.visit(original)
    tab.click("Delete")
    tab.click("Delete it")
    tab.click(css(".my-drafts a"))
    expect tab.address() == second and sum(tab)[0] == "7.61 mm" and not tab.is_visible(message)
  })
}

test "a draft that missed its deadline is duplicated to an open contest, and published there" {
  play(() => {
    (ann, tab) = open_on_line(stroked(compass(50), 315, 45))
    (admin, original) = (signed_in("admin"), tab.address())
    expect sum(tab)[0] == "35.16 mm"
    admin.send(Server.contests.close(1))
    admin.send(Server.contests.close(post_upright(admin, "Old")))
    _ = post_upright(admin, "Upright")
    wait(5s)
    expect choices(tab) == [here, "Upright"]
    duplicate(tab, "Upright")
    expect tab.texts(css(".back")) == ["Upright"] and sum(tab)[0] == "6.19 mm"
    publish(tab, "Arc")
    expect tab.address() == "/entries/1" and sum(tab) == ["6.19 mm", "0.10", "6.29"]

    tab.visit(original)
    expect sum(tab)[0] == "35.16 mm" and tab.is_disabled("Publish")
    duplicate(tab)
    expect tab.is_visible(message) and tab.has_text(css(".verdict"), "The contest has closed.")
    expect ann.send(Server.drafts.mine()).map(it => it.contest.number) == [1, 1]
  })
}

test "the other contests are offered newest first, for as long as they're open" {
  play(() => {
    admin = signed_in("admin")
    _ = post_upright(admin, "Before")
    (_, tab) = open_on_line(compass(50))
    _ = post_upright(admin, "Brief", deadline: Clock.now() + 1m)
    _ = post_upright(admin, "Latest")
    wait(5s)
    expect choices(tab) == [here, "Latest", "Brief", "Before"]
    wait(1m)
    expect choices(tab) == [here, "Latest", "Before"]
  })
}

test "a duplicate keeps its stroke where the pen has to stay down, and has no score until it's down" {
  play(() => {
    _ = post_target(pen_may_lift: false)
    (_, tab) = open_on_line(straight_lambda())
    original = tab.address()
    duplicate(tab, "Open")
    expect angles(tab) == ("90", "270") and sum(tab) == ["–", "0.50", "–"]
    expect tab.texts(css(".verdict")) == [lifting_report]
    tab.click(put_down)
    expect sum(tab)[0] == "5.50 mm"
    tab.back()
    expect tab.address() == original and sum(tab)[0] == "0.15 mm"
  })
}

test "a machine that jams can be duplicated" {
  play(() => {
    (_, tab) = open_on_line(four_bar(30, 60, 60, 100))
    duplicate(tab)
    expect tab.is_visible(message) and tab.is_visible("J1 jams at 126°.")
    tab.click("My workshop")
    expect tab.texts(css(".progress")) == ["J1 jams at 126°", "J1 jams at 126°"]
  })
}

test "the duplicate of a changed copy shows its credits" {
  play(() => {
    (contest, ann) = (post_target(), joined("ann"))
    tab = ann.open_tab("/entries/{enter(joined("bo"), contest, straight_lambda(), "Lambda")}")
    tab.click("Copy and improve")
    set(tab, "Crank length", "29")
    duplicate(tab)
    expect tab.is_visible(message) and tab.value("Crank length") == "29.0"
    expect tab.texts(css(".credits p")) == ["Lambda by bo #1"]
  })
}

test "the 50th draft can be a duplicate, and the 51st is refused" {
  play(() => {
    (ann, tab) = open_on_line(compass(50))
    for _ in 0..48 { _ = ann.send(Server.drafts.start(1, compass(10))) }
    duplicate(tab)
    expect tab.is_visible(message) and machines(ann).size == 50
    fiftieth = tab.address()
    wait(10s)
    duplicate(tab)
    expect tab.is_visible("You have 50 drafts. Delete one to make room for another.")
    expect tab.address() == fiftieth and not tab.is_visible(message) and machines(ann).size == 50
  })
}
