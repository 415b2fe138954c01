// A short way to write out a sheet in code. A step that's refused here is a mistake in the script.
import ../rules/conjecture { Conjecture, Kind }
import ../rules/construction { Step }
import ../rules/geometry { Point }
import ../rules/recipe { Branch, Id, Recipe }
import ../rules/sheet { Sheet }

pub data Script { sheet: Sheet = Sheet() }

fn Script.add(edit self, recipe: Recipe, name: Str = "") -> Id {
  @sheet.add(Step { recipe, name }) catch _ { panic("a script's step was refused") }
}

pub fn Script.free(edit self, name: Str, x: F64, y: F64) -> ignorable Id {
  @add(:free(Point(x, y)), name: name)
}

pub fn Script.rider(edit self, name: Str, curve: Id, along: F64) -> ignorable Id {
  @add(:rider(curve, along), name: name)
}

pub fn Script.crossing(
  edit self,
  name: Str,
  one: Id,
  other: Id,
  branch: Branch = :first,
) -> ignorable Id {
  @add(:crossing(one, other, branch), name: name)
}

pub fn Script.line(edit self, from: Id, to: Id) -> ignorable Id { @add(:line(from, to)) }

pub fn Script.ray(edit self, from: Id, to: Id) -> ignorable Id { @add(:ray(from, to)) }

pub fn Script.circle(edit self, center: Id, through: Id) -> ignorable Id {
  @add(:circle(center, center, through))
}

pub fn Script.compass(edit self, from: Id, to: Id, center: Id) -> ignorable Id {
  @add(:circle(center, from, to))
}

pub fn Script.polygon(edit self, corners: [Id]) {
  for i, corner in corners { @line(corner, corners[(i + 1) % corners.size]) }
}

pub fn Script.assert(edit self, kind: Kind, objects: [Id]) {
  _ = @sheet.assert(Conjecture { kind, objects }) catch _ { panic("a script's claim was refused") }
}

pub fn Script.hide(edit self, id: Id) { @sheet.set_hidden(id, true) }
