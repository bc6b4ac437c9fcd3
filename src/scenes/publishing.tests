import calls { Edit }
import test_tabs { BrowserTab, css }
import server/scenarios { wait }
import /share/machine { compass, four_bar }
import ../account { joined, signed_in }
import ../contests { new_host, on_square, post_contest }
import ../credits { improve }
import ../drafts
import ../entries { enter }
import ../main { play }
import ./helpers { open_workbench, publish, score_card, set }

with scenarios, test_tabs

test "an entry gets the score that the workbench showed" {
  play(() => {
    tab = joined("ann").open_tab("/contests/{post_contest(new_host("hal"), on_square)}")
    tab.click("Design a machine")
    set(tab, "J2 second length", "71.3")
    promised = score_card(tab)
    tab.click("Publish")
    tab.type("Title", "Bean")
    tab.type("How it works, if you'd like to say", "It's a plain four-bar.")
    always(
      () => not tab.has_text(css("body"), "has been published or deleted"),
      () => tab.click("Publish for good"),
    )
    expect tab.address() == "/entries/1" and tab.is_visible("It's a plain four-bar.")
    expect score_card(tab) == promised
  })
}

test "a player copies an entry, is told to change it, and publishes it with the whole credit" {
  play(() => {
    (contest, ann) = (post_contest(new_host("hal"), on_square), joined("ann"))
    second = improve(
      joined("bo"),
      enter(ann, contest, compass(20), "First"),
      contest,
      compass(30),
      "Second",
    )
    tab = joined("cy").open_tab("/entries/{second}")
    tab.click("Copy and improve")
    expect tab.texts(css(".credits p")) == ["Second by bo #2", "First by ann #1"]
    publish(tab, "Third")
    expect tab.is_visible(
      "bo #2 has already entered this very machine, as “Second”. Change something first."
    )

    tab.click("Not yet")
    set(tab, "Crank length", "50")
    publish(tab, "Third")
    expect tab.texts(css("h1")) == ["Third"] and tab.has_text(css("hgroup"), "Rank 1")
    expect tab.texts(css("[aria-label='Earlier designs'] p"))
      == ["Second by bo #2", "First by ann #1"]
  })
}

test "an entry can be copied to another contest, if that's open" {
  play(() => {
    (hal, ann) = (new_host("hal"), joined("ann"))
    entry = enter(ann, post_contest(hal, on_square), compass(50), "Snug")
    hal.send(Server.contests.close(post_contest(hal, on_square, "Over")))
    _ = post_contest(hal, on_square, "Rematch")
    tab = ann.open_tab("/entries/{entry}")
    tab.click("Copy to another contest")
    expect tab.texts(css("[role=menuitem]")) == ["Rematch"]
    tab.click("Rematch")
    expect tab.texts(css(".back")) == ["Rematch"]
      and tab.texts(css(".credits p")) == ["Snug by ann #1"]
  })
}

test "a machine that jams isn't offered for publishing" {
  play(() => {
    (_, tab) = open_workbench(four_bar(60, 50, 50, 80), on_square)
    expect tab.is_disabled("Publish")
    set(tab, "Crank length", "15")
    expect tab.is_enabled("Publish")
  })
}

test "a contest that closes while the form is open refuses the entry, and the draft is kept" {
  play(() => {
    (ann, tab) = open_workbench(compass(50), on_square)
    tab.click("Publish")
    tab.type("Title", "Late")
    signed_in("admin").send(Server.contests.close(1))
    wait(3s)
    tab.click("Publish for good")
    expect tab.is_visible("This contest has closed, so it takes no more entries.")
    tab.click("Not yet")
    expect tab.is_disabled("Publish") and tab.has_text(css(".verdict"), "The contest has closed")
    expect ann.send(Server.drafts.mine()).size == 1
  })
}

test "a machine that another tab changes while the form is open isn't published unseen" {
  play(() => {
    (ann, tab) = open_workbench(compass(50), on_square)
    tab.click("Publish")
    tab.type("Title", "Circle")
    id = copy ann.send(Server.drafts.mine())[0].id
    _ = ann.send(Server.drafts.save(id, Edit.of(compass(50), compass(9))))
    wait(3s)
    tab.click("Publish for good")
    expect tab.has_text(css("body"), "has changed since")
      and ann.send(Server.entries.ranking(1)).is_empty()
  })
}

test "an entry is published once, even if the reply is lost" {
  play(() => {
    (ann, tab) = open_workbench(compass(50), on_square)
    tab.set_network(each(:lost_request(1), :lost_reply(1), :repeat(5s)))
    publish(tab, "Circle")
    wait(15s)
    expect tab.address() == "/entries/1"
    expect ann.send(Server.entries.ranking(1)).size == 1
  })
}

test "a draft is deleted only once its owner has confirmed" {
  play(() => {
    (ann, tab) = open_workbench(compass(50), on_square)
    set(tab, "Crank length", "60")
    tab.click("Delete")
    tab.click("Cancel")
    expect ann.send(Server.drafts.mine()).size == 1
    tab.click("Delete")
    tab.click("Delete it")
    expect tab.address() == "/contests/1" and ann.send(Server.drafts.mine()).is_empty()
  })
}
