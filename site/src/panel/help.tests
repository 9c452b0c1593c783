import test_tabs { css, open_tab }

with test_tabs

fn help_text() -> Text {
  tab = open_tab("/")
  tab.click("How to play")
  tab.texts(css(".topics")).join(" ")
}

test "the help gives the rules for equal ways, a ring, squeezing past and a changing queue" {
  help = help_text()
  expect help.contains(
    "Of two equally short ways, she takes the one whose next place is higher up the map, "
      + "and if those are level, the one on the left."
  )
  expect help.contains("Three or more in a ring, who each want the next one's place, all wait.")
  expect help.contains("a lower number who wants either place has to wait")
  expect help.contains("a transfer can change it")
}

// These words come from README.md's rules, with some for each that decides where a cow goes.
const rules: List<Text> = [
  "4 steps",
  "heads for her own barn",
  "loudest bell",
  "stays put",
  "shortest trail, even if other cows are in her way",
  "higher up the map",
  "on the left",
  "fades with each pace",
  "nearest whole pace",
  "bigger bell wins a tie",
  "stops at a ridge",
  "only grazes",
  "No two cows share a place",
  "the lowest number gets it",
  "Waiting earns no priority",
  "a transfer can change it",
  "squeeze past, except on a bridge",
  "a lower number who wants",
  "in a ring",
  "won't enter another farm's barn",
  "at home stays there",
  "her bell goes on ringing",
]

test "the help leaves out no rule that decides a move" {
  help = help_text()
  expect rules.filter(rule => not help.contains(rule)) == []
}

test "the help mentions fresh herds, their links and their list" {
  help = help_text()
  expect ["Fresh herd", "Copy link", "Your herds", "Best known"].all(name => help.contains(name))
}

test "the help mentions sending a game" {
  expect help_text().contains("“Copy my game” adds your transfers so far")
}

test "the help gives each bell's reach, and keeps the game's keys while it's open" {
  tab = open_tab("/")
  tab.click("How to play")
  expect tab.texts(css(".reaches li")) == ["Great, 5 paces", "Middle, 4 paces", "Little, 3 paces"]
  tab.press("h")
  tab.press("escape")
  expect tab.count(css("dialog")) == 0 and tab.count(css(".suggestion")) == 0
  tab.press("h")
  expect tab.count(css(".suggestion")) == 1
}
