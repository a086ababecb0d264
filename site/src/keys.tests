// The keys do what Help says.
import test_tabs { becomes_true, role, wait }
import ./visitor { headline, open_stage, slide_to }

with test_tabs

test "Up sings out straight after a pick from the Shelf" {
  set_time_limit(5m)
  tab = open_stage()
  slide_to(tab, 76)
  tab.click("Shelf")
  expect tab.count(role(:menu)) == 1
  tab.click("Goblet")
  tab.press("up")
  expect tab.count(role(:menu)) == 0
  expect becomes_true(5s, () => headline(tab) == "E5 · 659 Hz breaks it")
}
