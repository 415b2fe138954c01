import test_tabs { css, wait }
import ./helpers {
  apart, click_at, drag, is_at, make_claim, middle_of, names, open_page, pick, put_point, steps,
  use_tool, verdicts,
}
import ./rules/geometry { Point }

with test_tabs

test "the first figure in README.md works click for click, whether or not the eye is exact" {
  set_time_limit(120s)
  (width, error) = each((140, Point(0.0, 0.0)), (90, Point(3.0, -2.0)))
  tab = open_page()
  tab.click("New sheet")
  use_tool(tab, "Circle", [(0, 0), (width, 0)])
  pick(tab, "BA")
  middle = middle_of(tab, "A", "B")
  put_point(tab, middle.minus(Point(0.0, 0.866 * F64(width))).plus(error))
  click_at(tab, middle.plus(error))
  expect names(tab) == "A B C D"
  expect steps(tab)[4..] == ["Where circle (A, AB) meets circle (B, BA)", "Free point"]

  make_claim(tab, "Equal lengths", "ACBC")
  wait(2s)
  expect verdicts(tab) == ["Survived 200 trials"]

  make_claim(tab, "Equal lengths", "ADBD")
  wait(2s)
  expect tab.texts(css(".claim h3")) == ["AC = BC", "AD = BD"]
  expect verdicts(tab)[1].starts_with("Failed")
  expect (apart(tab, "A", "D") - apart(tab, "B", "D")).abs() > 0.25 * apart(tab, "A", "D")

  tab.click("Back to my figure")
  drag(tab, "B", Point(200.0, 0.0))
  expect is_at(tab, "C", Point(100.0, -173.2)) and is_at(tab, "D", middle.plus(error))
  expect tab.texts(css("#claim-0 .measured span")) == ["AC = 4.00", "BC = 4.00"]
}
