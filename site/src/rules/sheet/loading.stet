// How a sheet is written to a save or a link, and read back.
part of sheet

pub data SavedSheet { steps: List<Step>, assertions: List<Assertion> }

// A sheet is loaded by taking its steps one at a time, so no saved text or link can get round the
// rules.
pub Sheet is StandIn {
  fn stand_in(self) -> SavedSheet {
    SavedSheet { steps: @construction.steps, assertions: @assertions }
  }

  fn from_stand_in(take saved: SavedSheet) -> Sheet? {
    claim if result is some(sheet) { identical(sheet.stand_in(), saved) }

    var construction = Construction()
    for step in saved.steps {
      _ = construction.add(step) catch _ { return none }
    }

    if not saved.assertions.all(assertion => assertion.fits(construction)) { return none }
    Sheet { construction, assertions: saved.assertions }
  }
}

fn Assertion.fits(self, construction: Construction) -> Bool {
  if not @conjecture.fits(construction) { return false }
  known = @counterexample else return true
  drawn = position_behind(construction, @conjecture.objects)
  known.size == drawn.size
    and every i, move in drawn { move.id == known[i].id and move.to.can_move_to(known[i].to) }
}
