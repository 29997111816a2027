// Which rights each handle has.
//
// Only the handles that lack a right are stored, so a program that never names one pays next to
// nothing. Each handle has its own entry, so a check never has to look at its ancestors.

import ./ids { Id }
import ./rights { Rights }

pub type Permits { limited: Map<Id, Rights> = Map() }
  claim every id: Id { @limited.get(id) != Rights.all() }

pub fn Permits.new() -> Permits {
  claim every id: Id { result.of(id) == Rights.all() }

  Permits {}
}

// This doesn't know which handles work, so find that out first.
pub fn Permits.of(self, id: Id) -> Rights { @limited.get(id) else Rights.all() }

pub fn Permits.set(edit self, id: Id, given: Rights) {
  claim every other: Id {
    @of(other) == if other == id { given } else { (old self).of(other) }
  }

  if given == Rights.all() { @limited.swap_remove(id) } else { @limited[id] = given }
}

// Takes some rights away from each of these handles.
pub fn Permits.narrow(edit self, ids: [Id], taken: Rights) {
  claim every id: Id {
    @of(id) == if ids.has(id) { (old self).of(id).without(taken) } else { (old self).of(id) }
  }

  for id in ids { @set(id, @of(id).without(taken)) }
}

// Gives back the room that a handle took, once it's gone.
pub fn Permits.forget(edit self, id: Id) { @set(id, Rights.all()) }
