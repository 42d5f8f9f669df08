// Works out an inverse field from the stored end of its relationship.
import ./model { Inverse, Model }
import ./samples { Object }
import ./values { Scalar, Value }

// The keys of the objects that refer to each owner, by the owner's key.
pub type Referrers { by_owner: Map<Scalar, Set<Scalar>> = Map() }

pub fn find(model: Model, inverse: Inverse, objects: [Object]) -> Referrers {
  claim result.agree_with(model, inverse, objects)

  source = model.entities[inverse.source]

  // Every inverse goes through every object, so each type is only asked about once.
  var is_source: List<Bool?> = List.filled(model.entities.size, none)
  var found = Referrers {}
  for at, object in objects {
    invariant found.agree_with(model, inverse, objects[..at])
    invariant every entity, answer in is_source {
      answer is none or answer == source.concrete_types.has(entity)
    }

    if is_source[object.entity] is none {
      is_source[object.entity] = source.includes(object.entity)
    }

    if is_source[object.entity] == true {
      found.add(object.key(model), targets(object.fields[inverse.path[0]], inverse.path[1..]))
    }
  }

  found
}

fn Referrers.add(edit self, referrer: Scalar, owners: [Scalar]) {
  claim every owner: Scalar {
    every key: Scalar {
      @has(owner, key) == ((old self).has(owner, key) or (key == referrer and owners.has(owner)))
    }
  }

  for owner in owners { @by_owner.get_or_insert(owner, Set()).add(referrer) }
}

pub fn Referrers.to(self, owner: Scalar) -> List<Scalar> {
  claim every key: Scalar { result.has(key) == @has(owner, key) }
  claim result.all_distinct(key => key)
  claim every at in 1..result.size { result[at - 1].sort_key() <= result[at].sort_key() }

  keys = @by_owner.get(owner) else return []
  keys.keys().sorted_by(key => key.sort_key())
}

// Returns the keys at the end of a path of members, through any lists, sets and optionals.
fn targets(value: Value, members: [Size]) -> List<Scalar> {
  claim every key: Scalar { result.has(key) == leads_to(value, members, key) }

  match value {
    :absent => []
    :scalar(key) => [key]
    :embedded(fields) => targets(fields[members[0]], members[1..])
    :items(items) => items.flat_map(item => targets(item, members))
  }
}

pub spec fn Referrers.has(self, owner: Scalar, key: Scalar) -> Bool {
  @by_owner.get(owner) is some(keys) and keys.has(key)
}

pub spec fn Referrers.agree_with(self, model: Model, inverse: Inverse, objects: [Object]) -> Bool {
  every owner: Scalar {
    every key: Scalar {
      @has(owner, key) == is_referrer(model, inverse, objects, owner, key)
    }
  }
}

// Whether one of the objects has this key, and refers to the owner.
pub spec fn is_referrer(
  model: Model,
  inverse: Inverse,
  objects: [Object],
  owner: Scalar,
  key: Scalar,
) -> Bool {
  any object in objects {
    object.key_in(model) == key and refers(model, inverse, object, owner)
  }
}

// Whether the object is of the inverse's type or a subtype, and has the owner's key along its path.
pub spec fn refers(model: Model, inverse: Inverse, object: Object, owner: Scalar) -> Bool {
  source = model.entities.get(inverse.source) else return false
  source.concrete_types.has(object.entity)
    and inverse.path.first() is some(start)
    and object.fields.get(start) is some(value)
    and leads_to(value, inverse.path[1..], owner)
}

pub spec fn leads_to(value: Value, members: [Size], key: Scalar) -> Bool {
  match value {
    :absent => false
    :scalar(found) => found == key
    :embedded(fields) =>
      members.first() is some(at) and at < fields.size and leads_to(fields[at], members[1..], key)
    :items(items) => any item in items { leads_to(item, members, key) }
  }
}
