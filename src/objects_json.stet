// Reads and writes sample objects, as a JSON array in which each object names its "$type".
import json
import ./documents { MemberNames, problem }
import ./model { Cardinality, Inverse, Model }
import ./samples { GivenInverse, Object, Samples }
import ./values { Leaf, Primitive, Scalar, Shape, Value }

// No field's name can have a dollar sign.
const type_member = "$type"

pub fn read(model: Model, source: [u8]) -> Samples {
  claim if succeeds {
    samples.are_distinct(model, result.objects) and result.ends_agree(model)
  }

  var given = List<GivenInverse>()
  objects =
    documents.parse(source, root => root.items().map(node => read_object(model, node, edit given)))

  all = samples.of(model, objects)
  for field in given { all.check_given(model, field) }

  all
}

// Adds the inverse fields that the object gives to `given`.
fn read_object(model: Model, node: json.Node, edit given: List<GivenInverse>) -> Object {
  type_node = node.at(type_member)
  name = type_node.text()
  entity = model.entities.find_where(entity => entity.name == name)
    else fail problem(type_node, "there's no entity {json.quote(name)}")
  if model.entities[entity].is_abstract { fail problem(type_node, "{name} is abstract") }

  fields = model.entities[entity].fields
  inverse_names = model.entities[entity].inverses.map(at => model.inverses[at].name.text[..])
  names = MemberNames(fields.map(field => field.name[..]) + inverse_names + [type_member])
  members = documents.members(node, names)
  var object = Object { entity, fields: List.filled(fields.size, Value.absent) }
  for at, field in fields {
    object.fields[at] = read_field(model, field.shape, members[at], node, field.name)
  }

  given.append(read_inverses(model, object, members[fields.size..]))
  object
}

// `member` is what `owner` has under this name.
fn read_field(model: Model, shape: Shape, member: json.Node?, owner: json.Node, name: Str) -> Value
    fails json.Error | values.Problem {
  if member is none and shape is :optional(_, _) { return :absent }

  // Reading a required one that's left out fails, and says where it's needed.
  read_value(model, shape, member else owner.at(name))
}

// An inverse field that's left out says nothing, but a null one says that there's nobody.
fn read_inverses(model: Model, object: Object, members: [json.Node?]) -> List<GivenInverse> {
  var given = List<GivenInverse>()
  for position, at in model.entities[object.entity].inverses {
    inverse = model.inverses[at]
    member = members[position] else continue
    keys = read_inverse_keys(model, object, inverse, member)
    given.push(GivenInverse {
      inverse: at,
      owner: object.key(model),
      label: object.label(model),
      keys,
    })
  }

  given
}

fn read_inverse_keys(
  model: Model,
  owner: Object,
  inverse: Inverse,
  node: json.Node,
) -> List<Scalar> {
  if not node.has_value() {
    if inverse.cardinality is :at_most_one { return [] }
    fail samples.field_problem(owner.label(model), inverse.name.text, "it can't be null")
  }

  kind = model.family_of(inverse.source).key_type
  if inverse.cardinality is :many {
    read_set(node, kind)
  } else {
    [documents.read_scalar(node, kind)]
  }
}

fn read_value(model: Model, shape: Shape, node: json.Node) -> Value
    fails json.Error | values.Problem {
  match shape {
    :leaf(leaf) => :scalar(documents.read_scalar(node, model.stored_type(leaf)))
    :optional(inner, _) => if node.has_value() { read_value(model, inner, node) } else { :absent }
    :embedded(members) => {
      given = documents.members(node, MemberNames(members.map(member => member.name[..])))
      var fields = List.filled(members.size, Value.absent)
      for at, member in members {
        fields[at] = read_field(model, member.shape, given[at], node, member.name)
      }

      :embedded(fields)
    }
    :collection(:list, item) => :items(node.items().map(each => read_value(model, item, each)))
    :collection(:set, item) => {
      :leaf(leaf) = item else panic("a set holds leaves")
      :items(read_set(node, model.stored_type(leaf)).map(scalar => Value.scalar(scalar)))
    }
  }
}

// A set is kept sorted, so that equal sets are equal values.
fn read_set(node: json.Node, kind: Primitive) -> List<Scalar> {
  var members = Set<Scalar>()
  for item in node.items() {
    scalar = documents.read_scalar(item, kind)
    if members.has(scalar) { fail problem(item, "{scalar.json()} is already in this set") }
    members.add(scalar)
  }

  members.keys().sorted_by(scalar => scalar.sort_key())
}

pub fn write(model: Model, all: Samples) -> Text {
  documents.block("[", write_lines(model, all), "]") + "\n"
}

pub fn write_lines(model: Model, all: Samples) -> List<Text> {
  all.objects.map(object => write_object(model, all, object))
}

fn write_object(model: Model, all: Samples, object: Object) -> Text {
  entity = model.entities[object.entity]
  var members: List<(Text, Text)> = [(type_member, json.quote(entity.name))]
  var stored = 0
  for place in 0..entity.fields.size + entity.inverses.size {
    if entity.inverses.get(place - stored) is some(at) and model.inverses[at].place == place {
      inverse = model.inverses[at]
      value = write_inverse(inverse.cardinality, all.inverse_keys(at, object.key(model)))
      members.push((inverse.name.text, value))
    } else {
      field = entity.fields[stored]
      members.push((field.name, write_value(field.shape, object.fields[stored])))
      stored += 1
    }
  }

  documents.object_line(members)
}

fn write_inverse(cardinality: Cardinality, keys: [Scalar]) -> Text {
  if cardinality is :many { return "[{keys.map(key => key.json()).join(", ")}]" }
  match keys {
    [] => "null"
    [key] => key.json()
    else => panic("the stored end is unique")
  }
}

fn write_value(shape: Shape, value: Value) -> Text {
  match (shape, value) {
    (_, :absent) => "null"
    (_, :scalar(scalar)) => scalar.json()
    (:optional(inner, _), _) => write_value(inner, value)
    (:embedded(members), :embedded(fields)) => documents.object_line(
      List.filled_by(
        members.size,
        at => (members[at].name, write_value(members[at].shape, fields[at])),
      )
    )
    (:collection(_, item_shape), :items(items)) =>
      "[{items.map(item => write_value(item_shape, item)).join(", ")}]"
    else => panic("a value has its field's shape")
  }
}
