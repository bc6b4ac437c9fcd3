import test_tabs { css, open_tab }
import server/scenarios
import ../account { join_by_form, joined }
import ../contests { new_host, on_square, post_contest }
import ../main { play }

with scenarios, test_tabs

test "a visitor who follows a link sees only the welcome, and gets there once they've joined" {
  play(() => {
    tab = open_tab("/contests/{post_contest(new_host("hal"), on_square, "Secret square")}")
    expect tab.texts(css("h1")) == ["The Linkage Drawing Contest"] and tab.count(css(".pin")) == 8
    expect not tab.received_text().contains("Secret square")
    join_by_form(tab, "ann")
    expect tab.texts(css("h1")) == ["Secret square"]
  })
}

test "the guide is linked from the top bar" {
  play(() => {
    tab = joined("ann").open_tab("/")
    tab.click("How it works")
    expect tab.texts(css("h2")) == [
      "The parts", "Jams", "Sudden moves", "Scores", "Lifting the pen", "Copying", "Duplicating",
      "One to try",
    ]
  })
}
