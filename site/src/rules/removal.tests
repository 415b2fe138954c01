import ./figure { Figure }
import ./fixtures { ancestors, tangle, textbook_tangle }

test "deleting a step leaves every other object where it was" {
  seed = each(0..20)
  construction = each(tangle(seed), textbook_tangle(seed))
  shapes = Figure.of(construction).shapes
  for base in 0..shapes.size {
    kept =
      List.filled_by(shapes.size, id => id).filter(id => not ancestors(construction, id).has(base))
    expected = kept.map(id => match shapes[id] {
      :undefined(cause) => figure.Shape.undefined(kept.find(cause) else panic("the cause went"))
      else => shapes[id]
    })

    expect Figure.of(without(construction, base)).shapes == expected
  }
}
