// Which steps are built on which.
import ./construction { Construction }
import ./recipe { Id }

// Whether step `id` is `base`, or is made from it through any number of steps.
pub spec fn is_built_on(construction: Construction, id: Id, base: Id) -> Bool {
  claim if result { base <= id }
  decreases id

  if id >= construction.steps.size { return false }
  id == base or any parent in construction.steps[id].recipe.parents() {
    is_built_on(construction, parent, base)
  }
}

// Says of each step whether it's built on `base`.
pub fn built_on(construction: Construction, base: Id) -> List<Bool> {
  claim result.size == construction.steps.size
  claim every id, is_built in result { is_built == is_built_on(construction, id, base) }

  var found = List<Bool>()
  for id, step in construction.steps {
    found.push(id == base or step.recipe.parents().any(parent => found[parent]))
  }

  found
}

// These objects, and all that they're built on.
pub fn bases_of(construction: Construction, objects: [Id]) -> Set<Id> {
  var found = Set.of(objects)
  for id, step in reverse construction.steps {
    if found.has(id) {
      for parent in step.recipe.parents() { found.add(parent) }
    }
  }

  found
}
