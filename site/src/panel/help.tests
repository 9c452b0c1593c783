import test_tabs { css, open_tab }

with test_tabs

fn help_text() -> Text {
  tab = open_tab("/")
  tab.click("How to play")
  tab.texts(css(".topics")).join(" ")
}

test "the help gives the rules for equal ways, a ring, squeezing past and a changing queue" {
  help = help_text()
  expect help.contains(
    "Of two equally short ways, she takes the one whose next place is higher up the map, "
      + "and if those are level, the one on the left."
  )
  expect help.contains("Three or more in a ring, who each want the next one's place, all wait.")
  expect help.contains("a lower number who wants either place has to wait")
  expect help.contains("a transfer can change it")
}
