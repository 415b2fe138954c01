import ../rules/figure { Figure }
import ../rules/trials { Verdict }
import ../words/claims { measurements }

table expected_verdicts(example: Example) -> List<Verdict> {
  :two_triangles or :pentagon => [:survived, :failed]
  :same_chord                 => [:failed]
  else                        => [:survived]
}

test "theorems survive and false claims fail, whichever shakes are drawn" {
  example = each(Example.all)
  sheet = example.build()
  expect Figure.of(sheet.construction).shapes.all(shape => shape.is_defined())
  for seed in 0..50 {
    verdicts = sheet.reports(seed).map(report => report.verdict())
    expect verdicts == expected_verdicts(example)
  }
}

test "Dürer's pentagon has its known angles of 108° 22′ and 107° 2′" {
  sheet = pentagon()
  expect measurements(
    sheet.assertions[1].conjecture,
    sheet.construction,
    Figure.of(sheet.construction),
  ) == ["∠ABC = 108.4°", "∠BCD = 107.0°"]
}
