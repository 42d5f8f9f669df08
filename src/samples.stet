// A group of objects that's valid as a whole: keys are distinct, every reference leads to an object
// of the right type, nothing that's unique repeats, and no inverse field lacks an object it needs.
import ./model { Field, Model }
import ./referrers { Referrers }
import ./values { Problem, Scalar, Shape, Value }

// `fields` has a value of the right shape for each of the entity's stored fields.
pub data Object { entity: Size, fields: List<Value> }

// The keys that a sample says are in one of its inverse fields. `owner` is the sample's key.
pub data GivenInverse { inverse: Size, owner: Scalar, label: Text, keys: List<Scalar> }

// The objects are in order of family and key, since rows have no order to keep another one in.
pub type Samples {
  pub readonly objects: List<Object>,
  // The type of each object, by its family and its key.
  types: Map<(Size, Scalar), Size>,
  // What each of the model's inverse fields holds. Objects only have the stored end, so there's no
  // second copy that could disagree with it.
  inverses: List<Referrers>,
}

pub fn Object.key(self, model: Model) -> read Scalar {
  claim @key_in(model) == result

  :scalar(key) = @fields[model.family_of(@entity).key_field] else panic("a key is a scalar")
  key
}

// The same for proofs, which need an answer for any object.
pub spec fn Object.key_in(self, model: Model) -> Scalar? {
  if @fields.get(try model.key_position(@entity)) is some(:scalar(key)) { key } else { none }
}

fn Object.fits(self, model: Model) -> Bool {
  model.entities.get(@entity) is some(entity)
    and not entity.is_abstract
    and @fields.size == entity.fields.size
}

// Whether each object has a concrete type's fields, and a key that no other in its family has.
pub spec fn are_distinct(model: Model, objects: [Object]) -> Bool {
  every j, object in objects {
    object.fits(model) and object.key_in(model) is not none and every i in 0..j {
      model.family_number(objects[i].entity) != model.family_number(object.entity)
        or objects[i].key_in(model) != object.key_in(model)
    }
  }
}

// Names the object for a message, as in `Book "b-1"`.
pub fn Object.label(self, model: Model) -> Text {
  "{model.entities[@entity].name} {@key(model).json()}"
}

pub fn field_problem(label: Str, field: Str, reason: Str) -> Problem {
  Problem { message: "{label}: {field}: {reason}" }
}

pub fn Samples.type_of(self, family: Size, key: Scalar) -> Size? { @types.get((family, key)) }

// Returns the keys in one object's inverse field, in ascending order.
pub fn Samples.inverse_keys(self, inverse: Size, owner: Scalar) -> List<Scalar> {
  claim every key: Scalar { result.has(key) == @is_in_inverse(inverse, owner, key) }
  claim result.all_distinct(key => key)

  @inverses[inverse].to(owner)
}

pub spec fn Samples.is_in_inverse(self, inverse: Int, owner: Scalar, key: Scalar) -> Bool {
  @inverses.get(inverse) is some(found) and found.has(owner, key)
}

// Whether an object is in an inverse field exactly when it refers to that field's owner.
pub spec fn Samples.ends_agree(self, model: Model) -> Bool {
  @inverses.size == model.inverses.size
    and every at, inverse in model.inverses { @inverses[at].agree_with(model, inverse, @objects) }
}

// Whether somebody is in each of the object's inverse fields of plain type T.
pub spec fn Samples.has_required_inverses(self, model: Model, object: Object) -> Bool {
  entity = model.entities.get(object.entity) else return false
  every at in entity.inverses {
    model.inverses.get(at)?.cardinality != :exactly_one
      or (object.key_in(model) is some(owner)
        and any key: Scalar { @is_in_inverse(at, owner, key) })
  }
}

pub fn of(model: Model, take objects: List<Object>) -> Samples {
  require objects.all(object => object.fits(model))

  // No object is dropped or changed.
  claim if succeeds { is_permutation(result.objects, old objects) }
  claim if succeeds { are_distinct(model, result.objects) }
  claim if succeeds { result.ends_agree(model) }
  claim if succeeds {
    every object in result.objects { result.has_required_inverses(model, object) }
  }

  objects.sort_by(object => (model.entities[object.entity].family, object.key(model).sort_key()))
  var types = Map<(Size, Scalar), Size>()
  for object in objects {
    identity: (Size, Scalar) = (model.entities[object.entity].family, object.key(model))
    if types.get(identity) is some(other) {
      fail Problem {
        message: "{object.label(model)}: another {model.entities[other].name} has this key",
      }
    }

    types[identity] = object.entity
  }

  inverses = model.inverses.map(inverse => referrers.find(model, inverse, objects))
  samples = Samples { objects, types, inverses }
  var unique_values = Set<(Size, Size, Scalar)>()
  for object in samples.objects {
    for position, field in model.entities[object.entity].fields {
      value = object.fields[position]
      {
        samples.check_references(model, field.shape, value)
        if field.is_unique { check_unique(field, position, value, edit unique_values) }
      } catch problem {
        fail field_problem(object.label(model), field.name, problem.message)
      }
    }
  }

  for object in samples.objects { samples.check_required_inverses(model, object) }

  samples
}

fn Samples.check_required_inverses(self, model: Model, object: Object) {
  claim succeeds == @has_required_inverses(model, object)

  for at in model.entities[object.entity].inverses {
    inverse = model.inverses[at]
    if inverse.cardinality is :exactly_one and @inverse_keys(at, object.key(model)).is_empty() {
      reason = "no {model.entities[inverse.source].name} refers to it by {inverse.path_text()}"
      fail field_problem(object.label(model), inverse.name.text, reason)
    }
  }
}

// Fails unless the field has just the keys that the stored end gives it.
pub fn Samples.check_given(self, model: Model, given: GivenInverse) {
  claim succeeds == every key: Scalar {
    given.keys.has(key) == @is_in_inverse(given.inverse, given.owner, key)
  }

  inverse = model.inverses[given.inverse]
  source = model.entities[inverse.source].name
  actual = @inverse_keys(given.inverse, given.owner)
  if first_not_in(given.keys, actual) is some(extra) {
    reason = "there's no {source} {extra.json()} that refers to it by {inverse.path_text()}"
    fail field_problem(given.label, inverse.name.text, reason)
  }

  if first_not_in(actual, given.keys) is some(missing) {
    reason = "it lacks {source} {missing.json()}, which refers to it by {inverse.path_text()}"
    fail field_problem(given.label, inverse.name.text, reason)
  }
}

fn first_not_in(keys: [Scalar], others: [Scalar]) -> Scalar? {
  known = Set.of(others)
  keys.first_where(key => not known.has(key))
}

fn Samples.check_references(self, model: Model, shape: Shape, value: Value) {
  match (shape, value) {
    (:leaf(:reference(wanted)), :scalar(key)) => {
      name = model.entities[wanted].name
      found = @type_of(model.entities[wanted].family, key)
        else fail Problem { message: "there's no {name} {key.json()}" }
      if not model.entities[wanted].includes(found) {
        fail Problem { message: "{model.entities[found].name} {key.json()} is no {name}" }
      }
    }
    (:optional(inner, _), _) => @check_references(model, inner, value)
    (:embedded(members), :embedded(fields)) => for at, member in members {
      @check_references(model, member.shape, fields[at])
    }
    (:collection(_, item_shape), :items(items)) => for item in items {
      @check_references(model, item_shape, item)
    }
    else => {}  // It's absent, or a plain value.
  }
}

// `seen` has the values of every unique field so far, each with its field's entity and position.
fn check_unique(field: Field, position: Size, value: Value, edit seen: Set<(Size, Size, Scalar)>) {
  match value {
    :absent => {}
    :scalar(scalar) => {
      entry = (field.declared_by, position, scalar)
      if seen.has(entry) {
        fail Problem { message: "it's unique, but {scalar.json()} is used twice" }
      }

      seen.add(entry)
    }
    :items(items) => for item in items { check_unique(field, position, item, edit seen) }
    :embedded(_) => panic("an embedded value can't be unique")
  }
}
