// Checks that the generated cases have everything that the other tests count on them to try.
import ./fixtures { Fixture, case_count }
import ./generated
import ./mapping
import ./values { Shape }

test "the cases have every kind of key, decimal and unique field, and long lists" {
  var seen = Set<Text>()
  for seed in 0..case_count {
    Fixture { mapped, rows, .. } = fixtures.of(generated.make(seed))
    for family in mapped.model.families {
      seen.add("{"{family.key_type}".cut('(').0} key")
      if family.key_field > 0 { seen.add("late key") }
    }

    for field in mapped.model.entities.flat_map(entity => entity.fields) {
      match field.shape {
        :leaf(_) if field.is_unique => seen.add("unique required value")
        :collection(collection, _) if field.is_unique => seen.add("unique {collection}")
        :leaf(:primitive(:decimal(precision))) => {
          if precision.places == 0 { seen.add("whole decimal") }
          if precision.places == precision.digits { seen.add("fraction") }
        }
        else => {}
      }
    }

    if rows.any(table => table.any(row => row.has(:int(256)))) { seen.add("long list") }
  }

  expect seen.keys().sorted().join(", ")
    == "bool key, date key, decimal key, fraction, int key, late key, long list, text key, "
      + "unique list, unique required value, unique set, whole decimal"
}

test "the cases have every kind of inverse field" {
  var seen = Set<Text>()
  for seed in 0..case_count {
    model = mapping.compile(generated.make(seed).model).model
    for inverse in model.inverses {
      (owner, source) = (model.entities[inverse.declared_by], model.entities[inverse.source])
      seen.add("{inverse.cardinality}")
      if source.concrete_types.size > 1 { seen.add("{model.family_of(inverse.source).strategy}") }
      if owner.concrete_types.size > 1 { seen.add("inherited") }
      if inverse.path.size > 1 { seen.add("dotted") }
      seen.add(if owner.family == source.family { "one family" } else { "two families" })
    }
  }

  expect seen.keys().sorted().join(", ")
    == "at_most_one, concrete, dotted, exactly_one, inherited, joined, many, one family, single, "
      + "two families"
}

// Notes where the shape has a value without a flag. `place` is what the shape is in.
fn note_flagless(shape: Shape, place: Str, edit seen: Set<Text>) {
  match shape {
    :leaf(_) => {}
    :optional(:embedded(members), :nulls) => {
      seen.add("in {place}")
      if not members[0].shape.always_fills_a_cell() { seen.add("first field may be null") }
      if members.all(member => member.shape is not :leaf(_)) { seen.add("no required leaf") }
      note_flagless(:embedded(members), "flagless value", edit seen)
    }
    :optional(inner, _) => note_flagless(inner, "flagged value", edit seen)
    :embedded(members) => for member in members { note_flagless(member.shape, place, edit seen) }
    :collection(_, item) => note_flagless(item, "list", edit seen)
  }
}

test "the cases have values without a flag in every kind of place" {
  var seen = Set<Text>()
  for seed in 0..case_count {
    model = mapping.compile(generated.make(seed).model).model
    for id, entity in model.entities {
      for field in entity.fields {
        place = if model.entities[field.declared_by].parent is none { "top" } else { "subtype" }
        note_flagless(field.shape, "{model.family_of(id).strategy} {place}", edit seen)
      }
    }
  }

  expect seen.keys().sorted().join(", ")
    == "first field may be null, in concrete subtype, in concrete top, in flagged value, "
      + "in flagless value, in joined subtype, in joined top, in list, in single subtype, "
      + "in single top, no required leaf"
}
