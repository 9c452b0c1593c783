import test_tabs { css, open_tab, wait }
import ../helpers { copied_link, give, link_a, open_link }

with test_tabs

test "a pasture's link gives its own herd as it starts" {
  tab = open_tab("/")
  give(tab, [(:middle, 2)])
  expect copied_link(tab) == "/?pasture=1&herd=r5.r2.r7.g6.g8&bells=5.1"
  expect tab.has_text(css(".toast"), "Link copied.") and tab.count(css("dialog")) == 0
}

test "a linked herd's link is spelled in the one way, even once some cows are home" {
  tab = open_link("/?from=chat&bells=2.04&pasture=1&herd=G7.g11.r2.r5.r1#top")
  give(tab, [(:great, 1), (:great, 2)])
  expect copied_link(tab) == link_a
}

data RefusingCopier {}

RefusingCopier is Copier {
  fn write(self, _text: Str) -> Copier.write { :refused }
}

test "a link that the browser won't copy is shown" with Copier = RefusingCopier {} {
  tab = open_link(link_a)
  tab.press_in("Copy link", "enter")
  wait(100ms)
  expect tab.value(css("textarea")).ends_with(link_a) and tab.is_focused(css("textarea"))
  expect tab.count(css(".toast")) == 0
  tab.press("escape")
  expect tab.count(css("dialog")) == 0 and tab.is_focused("Copy link")
}
