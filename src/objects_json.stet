// Reads and writes sample objects, as a JSON array in which each object names its "$type".
// Here an entity or an embedded value has fields, a JSON object has members, and a list or a set
// has items.
import json
import ./documents { MemberNames, problem }
import ./model { Cardinality, Field, Inverse, Model }
import ./samples { GivenInverse, Object, Samples }
import ./values { Leaf, Primitive, Scalar, Shape, Value }

// No field's name can have a dollar sign.
const type_member = "$type"

pub fn read(model: Model, source: [u8]) -> Samples {
  claim if succeeds {
    samples.are_distinct(model, result.objects) and result.ends_agree(model)
  }

  var given = List<GivenInverse>()
  objects =
    documents.parse(source, root => root.items().map(node => read_object(model, node, edit given)))

  all = samples.of(model, objects)
  for field in given { all.check_given(model, field) }

  all
}

// Adds the inverse fields that the object gives to `given`.
fn read_object(model: Model, node: json.Node, edit given: List<GivenInverse>) -> Object {
  type_node = node.at(type_member)
  name = type_node.text()
  entity = model.entities.find_where(entity => entity.name == name)
    else fail problem(type_node, "there's no entity {json.quote(name)}")
  declared = model.entities[entity]
  if declared.is_abstract { fail problem(type_node, "{name} is abstract") }

  inverse_names = declared.inverses.map(at => model.inverses[at].name.text[..])
  (fields, members) = read_fields(model, declared.fields, node, inverse_names + [type_member])
  object = Object { entity, fields }
  given.append(read_inverses(model, object, members[declared.fields.size..]))
  object
}

// What's read in the same way for an entity's stored field and for an embedded value's.
trait Readable {
  field_name(self) -> Str
  field_shape(self) -> read Shape
}

Field is Readable {
  fn field_name(self) -> Str { @name }
  fn field_shape(self) -> read Shape { @shape }
}

values.Member is Readable {
  fn field_name(self) -> Str { @name }
  fn field_shape(self) -> read Shape { @shape }
}

// Reads a JSON object, which may also have members with `other_names`. Returns the fields' values,
// and the member for each of the fields and then for each of those names.
fn read_fields<F: Readable>(
  model: Model,
  fields: [F],
  node: json.Node,
  other_names: [Str] = [],
) -> (List<Value>, List<json.Node?>) fails json.Error | values.Problem {
  names = MemberNames(fields.map(field => field.field_name()), other_names)
  members = documents.members(node, names)
  found = documents.exact_list(fields.size, at => {
    shape = fields[at].field_shape()
    if members[at] is some(member) { return read_value(model, shape, member) }
    if shape is not :optional(_, _) { fail documents.missing_member(node, fields[at].field_name()) }
    Value.absent
  })

  (found, members)
}

// An inverse field that's left out says nothing, but a null one says that there's nobody.
fn read_inverses(model: Model, object: Object, members: [json.Node?]) -> List<GivenInverse> {
  var given = List<GivenInverse>()
  for position, at in model.entities[object.entity].inverses {
    inverse = model.inverses[at]
    member = members[position] else continue
    keys = read_inverse_keys(model, object, inverse, member)
    given.push(GivenInverse {
      inverse: at,
      owner: object.key(model),
      label: object.label(model),
      keys,
    })
  }

  given
}

fn read_inverse_keys(
  model: Model,
  owner: Object,
  inverse: Inverse,
  node: json.Node,
) -> List<Scalar> {
  if not node.has_value() {
    if inverse.cardinality is :at_most_one { return [] }
    fail samples.field_problem(owner.label(model), inverse.name.text, "it can't be null")
  }

  kind = model.family_of(inverse.source).key_type
  if inverse.cardinality is :many {
    read_set(node, kind)
  } else {
    [documents.read_scalar(node, kind)]
  }
}

fn read_value(model: Model, shape: Shape, node: json.Node) -> Value
    fails json.Error | values.Problem {
  match shape {
    :leaf(leaf) => :scalar(documents.read_scalar(node, model.stored_type(leaf)))
    :optional(inner, _) => if node.has_value() { read_value(model, inner, node) } else { :absent }
    :embedded(fields) => :embedded(read_fields(model, fields, node).0)
    :collection(:list, item) => :items(node.items().map(each => read_value(model, item, each)))
    :collection(:set, item) => {
      :leaf(leaf) = item else panic("a set holds leaves")
      :items(read_set(node, model.stored_type(leaf)).map(scalar => Value.scalar(scalar)))
    }
  }
}

// A set is kept sorted, so that equal sets are equal values.
fn read_set(node: json.Node, kind: Primitive) -> List<Scalar> {
  var seen = Set<Scalar>()
  for item in node.items() {
    scalar = documents.read_scalar(item, kind)
    if seen.has(scalar) { fail problem(item, "{scalar.json()} is already in this set") }
    seen.add(scalar)
  }

  seen.keys().sorted_by(scalar => scalar.sort_key())
}

pub fn write(model: Model, all: Samples) -> Text {
  documents.block("[", write_lines(model, all), "]") + "\n"
}

pub fn write_lines(model: Model, all: Samples) -> List<Text> {
  all.objects.map(object => write_object(model, all, object))
}

fn write_object(model: Model, all: Samples, object: Object) -> Text {
  entity = model.entities[object.entity]
  var members: List<(Text, Text)> = [(type_member, json.quote(entity.name))]
  for id in entity.field_order {
    match id {
      :stored(at) => {
        field = entity.fields[at]
        members.push((field.name, write_value(field.shape, object.fields[at])))
      }
      :inverse(at) => {
        inverse = model.inverses[at]
        keys = all.inverse_keys(at, object.key(model))
        members.push((inverse.name.text, write_inverse(inverse.cardinality, keys)))
      }
    }
  }

  documents.object_line(members)
}

fn write_inverse(cardinality: Cardinality, keys: [Scalar]) -> Text {
  if cardinality is :many { return "[{keys.map(key => key.json()).join(", ")}]" }
  match keys {
    [] => "null"
    [key] => key.json()
    else => panic("the stored end is unique")
  }
}

fn write_value(shape: Shape, value: Value) -> Text {
  match (shape, value) {
    (_, :absent) => "null"
    (_, :scalar(scalar)) => scalar.json()
    (:optional(inner, _), _) => write_value(inner, value)
    (:embedded(fields), :embedded(held)) => documents.object_line(
      List.filled_by(fields.size, at => (fields[at].name, write_value(fields[at].shape, held[at])))
    )
    (:collection(_, item_shape), :items(items)) =>
      "[{items.map(item => write_value(item_shape, item)).join(", ")}]"
    else => panic("a value has its field's shape")
  }
}
