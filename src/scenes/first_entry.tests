// The example in README.md, step by step.
import test_tabs { css, open_tab }
import server/scenarios
import ../account { sign_in_by_form }
import ../main { play }
import ./helpers { publish, score_card, set, stroke_angles }

with scenarios, test_tabs

// Each field, with the starter's number and the lambda's.
const measurements = [
  ("P1 x", "181.8", "140"),
  ("P1 y", "79.9", "60"),
  ("P2 x", "277.8", "200"),
  ("P2 y", "79.9", "60"),
  ("Crank length", "36.0", "30"),
  ("J1 first length", "96.0", "75"),
  ("J1 second length", "78.0", "75"),
  ("J2 first length", "108.0", "150"),
  ("J2 second length", "66.0", "75"),
]

test "on a new server, the admin posts the line and publishes the lambda" {
  play(() => {
    tab = open_tab("/")
    sign_in_by_form(tab, "admin", "a-password")
    for button in ["Post a contest", "Straight line"] { tab.click(button) }
    tab.type("Title", "Line")
    for button in ["Post contest", "Design a machine"] { tab.click(button) }
    for (field, starter, _) in measurements { expect tab.value(field) == starter }
    expect score_card(tab) == ["14.57 mm", "0.50", "15.07"]

    for (field, _, lambda) in measurements { set(tab, field, lambda) }
    expect score_card(tab) == ["5.50 mm", "0.50", "6.00"]
    tab.click("Trim to the target")
    expect stroke_angles(tab) == ("90", "270") and score_card(tab) == ["0.15 mm", "0.50", "0.65"]

    publish(tab, "Lambda")
    expect tab.texts(css("h1")) == ["Lambda"]
    expect tab.has_text(css("hgroup"), "Rank 1 · Published by Admin #1 on")
  })
}
