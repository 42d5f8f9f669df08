// Works out an inverse field from the stored end of its relationship.
import ./model { Inverse, Model }
import ./samples { Object }
import ./values { Scalar, Value }

// The keys of the objects that refer to each owner, by the owner's key.
pub type Referrers { by_owner: Map<Scalar, Set<Scalar>> = Map() }

pub fn find(model: Model, inverse: Inverse, objects: [Object]) -> Referrers {
  sources = Set.of(model.entities[inverse.source].concrete_types)
  var found = Referrers {}
  for object in objects {
    if not sources.has(object.entity) { continue }
    for owner in targets(object.fields[inverse.path[0]], inverse.path[1..]) {
      found.by_owner.get_or_insert(owner, Set()).add(object.key(model))
    }
  }

  found
}

pub fn Referrers.to(self, owner: Scalar) -> List<Scalar> {
  keys = @by_owner.get(owner) else return []
  keys.keys().sorted_by(key => key.sort_key())
}

// Returns the keys at the end of a path of members, through any lists, sets and optionals.
fn targets(value: Value, members: [Size]) -> List<Scalar> {
  match value {
    :absent => []
    :scalar(key) => [key]
    :embedded(fields) => targets(fields[members[0]], members[1..])
    :items(items) => items.flat_map(item => targets(item, members))
  }
}
