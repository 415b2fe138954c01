import ./samples { with_claims }

test "an edit stays on its sheet, and so does opening the same document, but not another" {
  first = Version(with_claims(0))
  expect first.edited_to(with_claims(1)).change_since(first) == :same_sheet
  expect first.replaced_by(with_claims(0)) == first
  expect first.replaced_by(with_claims(1)).change_since(first) == :another_sheet
}

// Each version that a history can reach, by how many claims it has.
fn reachable(take history: History<Version>, take version: Version) -> List<Int> {
  while history.undo(edit version) {}
  var sizes: List<Int> = [version.document.sheet.assertions.size]
  while history.redo(edit version) { sizes.push(version.document.sheet.assertions.size) }
  sizes
}

test "from anywhere in a history, the part within a sheet has all of its versions and no other" {
  var history = History<Version>.new(), now = Version(with_claims(0))
  sheets: List<List<Int>> = [[0], [1, 2, 3], [4, 5]]
  for size in 1..=5 {
    is_new = sheets.any(sizes => sizes[0] == size)
    history.change(edit now, it => {
      it = if is_new { it.replaced_by(with_claims(size)) } else { it.edited_to(with_claims(size)) }
    })
  }

  undone = each(0..=5)
  for _ in 0..undone { history.undo(edit now) }
  expect reachable(within_sheet(history, now), now)
    == sheets.first_where(sizes => sizes.has(5 - undone))
}
