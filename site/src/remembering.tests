import test_tabs { BrowserTab, css }
import ./helpers {
  attach, drag, draw_fragile_angle, make_claim, open_late_circle, rename, verdicts,
}
import ./rules/geometry { Point }

with test_tabs

// A drag has broken a claim that's since been withdrawn, so only the tab remembers where.
fn open_withdrawn_failure() -> BrowserTab {
  tab = open_late_circle()
  make_claim(tab, "Equal angles", "ECDACD")
  for x in [200.0, -250.0] { drag(tab, "E", Point(x, 0.0)) }
  expect verdicts(tab) == ["Failed 1 of 200 trials"]
  tab.click("Withdraw this claim")
  tab
}

test "a withdrawn claim's failure is found after a renaming and an attachment" {
  set_time_limit(120s)
  tab = open_withdrawn_failure()
  rename(tab, "E", "P")
  attach(tab, "D", Point(-100.0, -100.0))
  make_claim(tab, "Equal angles", "PCDACD")
  expect tab.texts(css(".claim h3")) == ["∠PCD = ∠ACD"]
  expect verdicts(tab) == ["Failed 1 of 200 trials"]
}

test "a withdrawn claim's failure is found after a visit to another sheet and an attachment" {
  set_time_limit(120s)
  tab = open_withdrawn_failure()
  for label in ["New sheet", "Undo"] { tab.click(label) }
  attach(tab, "D", Point(-100.0, -100.0))
  make_claim(tab, "Equal angles", "ECDACD")
  expect verdicts(tab) == ["Failed 1 of 200 trials"]
}

test "a failure is found on a new sheet under other names, and doesn't count against a true claim" {
  set_time_limit(120s)
  tab = open_withdrawn_failure()
  tab.click("New sheet")
  draw_fragile_angle(tab)
  rename(tab, "E", "P")
  make_claim(tab, "Equal angles", "PCDACD")
  tab.press("escape")
  make_claim(tab, "Equal lengths", "ABBC")
  expect tab.texts(css(".claim h3")) == ["∠PCD = ∠ACD", "AB = BC"]
  expect verdicts(tab) == ["Failed 1 of 200 trials", "Survived 200 trials"]
}
