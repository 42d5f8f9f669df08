// Derives a model's tables, and records where each slot of each field is stored.
part areas

import ./layout { EntityTable, Layout, PlacedField }
import ./model { Model }
import ./names { Names, snake_case }
import ./schema { Column, Condition, ForeignKey, Table }
import ./syntax { Collection, Mistake }
import ./values { Leaf, Primitive, Shape }

// An entity's table begins with these columns. It only has the second if its family has subtypes.
pub const key_column = 0
pub const subtype_column = 1

// PostgreSQL can't create a table that's over these limits.
const max_columns = 1600
const max_key_columns = 32

// Where one of a value's slots is stored. flat.stet says which slots a value has.
pub type Home =
  | column(Size)
  // A reference, with a second column for the subtype of the object that it refers to.
  | typed_reference(column: Size, subtype: Size, family: Size)
  | list_table(ListTable)

// A row for each item: the key of its owner's row, its position unless it's in a set, and its
// slots.
pub type ListTable {
  pub readonly table: Size,
  pub readonly collection: Collection,
  pub readonly owner_key_size: Size,
  pub readonly homes: List<Home>,
  pub readonly area: ProofOnly<Area>,
}
  claim are_apart(@homes, @area, @owner_key_size + 1) and @area.first_table == @table + 1
  // An item can't overwrite its owner's key, or its position. In a set it ends the key itself.
  claim match @collection {
    :list => @area.first_column == @owner_key_size + 1
    :set => @area.first_column == @owner_key_size
      and @homes.size == 1
      and column_of(@homes[0]) == @owner_key_size
  }

pub type StoredField {
  pub readonly placed: PlacedField,
  pub readonly homes: List<Home>,
  pub readonly area: ProofOnly<Area>,
}
  claim are_apart(@homes, @area, 1)

// The first tables are the layout's, in its order, and `stored` has their fields. The lists' tables
// follow.
pub type Mapping {
  pub readonly model: Model,
  pub readonly layout: Layout,
  pub readonly tables: List<Table>,
  pub readonly stored: List<List<StoredField>>,
}
  // Every field of every concrete entity has its homes in one of that entity's tables.
  claim @layout.suits(@model)
  claim @stored.size == @layout.tables.size and every at, fields in @stored {
    fields.map(field => field.placed) == @layout.tables[at].fields
  }
  // No two fields share a column or a list's table, and none has a key's or a subtype's column.
  claim fields_are_apart(@model, @layout, @stored)
  // PostgreSQL can tell every table from the others, and each of a table's columns.
  claim names.are_distinct(@tables.map(table => table.name))
  claim every table in @tables { names.are_distinct(table.columns.map(column => column.name)) }
  // It names an array type after each table, with an underscore in front, and needn't cut that.
  claim every table in @tables { 1 + table.name.size <= 63 }

pub fn compile(source: Str) -> Mapping {
  of_model = model.compile(source)
  planned = layout.of(of_model)
  var builder = Builder { model: of_model, layout: planned }

  // A field may refer to any entity's table, so they all come first.
  for at, table in planned.tables {
    invariant identical(builder.model, of_model) and builder.drafts.size == at

    builder.add_entity_table(table)
  }

  var stored = List<List<StoredField>>()
  for at, table in planned.tables {
    invariant are_begun(of_model, planned.tables, builder.drafts)
    invariant stored.size == at and fields_are_apart(of_model, planned, stored)
    invariant every t, fields in stored {
      fields.map(field => field.placed) == planned.tables[t].fields
    }

    invariant every fields in stored { end_by(fields, builder.drafts.size) }

    stored.push(builder.add_fields(at, table.fields))
  }

  Mapping {
    model: of_model,
    layout: planned,
    tables: builder.drafts.map(draft => draft.table),
    stored,
  }
}

type Builder {
  model: Model,
  layout: Layout,
  table_names: Names = names.for_tables(),
  drafts: List<Draft> = [],
}
  claim @table_names.gave(@drafts.map(draft => draft.table.name))
  claim @table_names.max_bytes < 63

type Draft {
  table: Table,
  // The start of its lists' table names, and what they call its primary key's columns.
  stem: Text,
  key_names: List<Text>,
  column_names: Names = names.for_columns(),
}
  claim @column_names.gave(@table.columns.map(column => column.name))

// The part of a field that's being given columns.
type Spot {
  table: Size,
  name: Text,  // It's empty for a list's item.
  origin: Text,
  // In a row where this is false, the value isn't there, and its columns are null.
  only_when: Condition?,
  is_unique: Bool,
}

fn Spot.name_or(self, other: Str) -> Text {
  if @name.is_empty() { other } else { @name }
}

fn Builder.add_table(
  edit self,
  name: Str,
  purpose: Str,
  stem: Str,
  take key_names: List<Text>,
) -> Size {
  // PostgreSQL looks among its own tables first, and their names all begin with pg_.
  wanted = if name.starts_with("pg_") { "t_{name}" } else { "{name}" }
  @drafts.push(Draft {
    table: Table { name: @table_names.allocate(wanted), purpose },
    stem,
    key_names,
  })

  @drafts.size - 1
}

fn Draft.add_column(edit self, name: Str, kind: Primitive, is_required: Bool, origin: Str) -> Size {
  @table.columns.push(Column { name: @column_names.allocate(name), kind, is_required, origin })
  @table.columns.size - 1
}

// The columns from `first` on are those of a value that's always there. This lets them all be null,
// as they have to be in a row where `only_when` is false.
fn Draft.make_optional(edit self, first: Size, only_when: Condition?) {
  var columns = List<Size>(), needed = List<Size>()
  for column in first..@table.columns.size {
    columns.push(column)
    if @table.columns[column].is_required { needed.push(column) }
    @table.columns[column].is_required = false
  }

  witness = needed.first() else panic("a value without a flag fills a cell")
  if columns.size > 1 { @table.checks.push(:null_or_whole(columns, needed)) }
  if only_when is some(condition) { @table.checks.push(:filled_only_when(witness, condition)) }
}

fn Builder.add_entity_table(edit self, planned: EntityTable) {
  claim identical(@model, old @model) and grew(old @drafts, @drafts)
  claim @drafts.size == old @drafts.size + 1
  claim are_begun(@model, [planned], @drafts[old @drafts.size..])

  entity = @model.entities[planned.entity].name
  key = @model.key_of(planned.entity).name
  stem = snake_case(entity)
  purpose = match planned.role {
    :family => "Each {entity}, whatever its subtype."
    :part if planned.parent is none => "Each {entity}."
    :part => "What {entity} adds to its parent."
    :whole => "Each object whose type is exactly {entity}."
    :keys => "The key of each {entity}, whichever table has the rest."
  }

  name = if planned.role is :keys { "{stem}_keys" } else { stem }
  at = @add_table(name, purpose, stem, ["{stem}_{snake_case(key)}"])
  key_type = @model.family_of(planned.entity).key_type
  var identity: List<Size> = [
    @drafts[at].add_column(snake_case(key), key_type, true, "{entity}.{key}"),
  ]
  if @model.has_subtypes(planned.entity) {
    identity.push(@drafts[at].add_column("subtype", :text, true, "the object's type"))
    @drafts[at].table.checks.push(:one_of(subtype_column, @model.names_of(planned.holds)))
  }

  if planned.parent is some(parent) { @refer_to_object(at, identity, parent, is_owner: true) }
}

// `columns` hold an object's key, and may also hold its subtype, which then has to match too.
fn Builder.refer_to_object(edit self, from: Size, columns: [Size], target: Size, is_owner: Bool) {
  claim identical(@model, old @model)
  claim grew(old @drafts, @drafts) and @drafts.size == old @drafts.size

  var target_columns: List<Size> = [key_column]
  if columns.size > 1 {
    target_columns.push(subtype_column)
    _ = @drafts[target].table.unique_keys.push_unique(target_columns)
  }

  @drafts[from].table.foreign_keys.push(ForeignKey { columns, target, target_columns, is_owner })
}

fn Builder.add_fields(edit self, table: Size, fields: [PlacedField]) -> List<StoredField> {
  proved require table < @drafts.size and @drafts[table].table.key_size == 1
  claim if succeeds {
    grew(old @drafts, @drafts)
      and are_in_order(result, old @drafts[table].table.columns.size, old @drafts.size)
      and end_by(result, @drafts.size)
  }

  claim if succeeds { result.map(field => field.placed) == fields }

  var stored = List<StoredField>()
  for placed in fields {
    invariant end_by(stored, @drafts.size)
    invariant every field in stored { field.area.end_column <= @drafts[table].table.columns.size }

    stored.push(@add_field(table, placed))
  }

  stored
}

fn Builder.add_field(edit self, table: Size, placed: PlacedField) -> StoredField {
  proved require table < @drafts.size and @drafts[table].table.key_size == 1
  claim if succeeds {
    grew(old @drafts, @drafts)
      and result.placed == placed
      and result.area == added(old @drafts, @drafts, table)
  }

  field = placed.field
  owner = @model.entities[field.declared_by]
  planned = @layout.tables[table]
  only_when: Condition? = if planned.holds.size > owner.concrete_types.size {
    :is_one_of(subtype_column, @model.names_of(owner.concrete_types))
  } else {
    none
  }

  // Two subtypes that share a table may each have a field of this name.
  is_ambiguous = planned.fields.count(other => other.field.name == field.name) > 1
  prefix = if is_ambiguous { "{snake_case(owner.name)}_" } else { "" }
  spot = Spot {
    table,
    name: prefix + snake_case(field.name),
    origin: "{owner.name}.{field.name}",
    only_when,
    is_unique: field.is_unique,
  }

  homes = @add_shape(field.shape, spot) catch TooLarge(excess) {
    fail Mistake { offset: field.offset, message: "{spot.origin} {excess.reason}" }
  }

  StoredField { placed, homes, area: proof_only(added(old @drafts, @drafts, table)) }
}

type TooLarge { reason: Text }

// Returns a home for each of the shape's slots.
fn Builder.add_shape(edit self, shape: Shape, spot: Spot) -> List<Home> {
  proved require spot.table < @drafts.size
  claim if succeeds {
    grew(old @drafts, @drafts) and are_new(result, old @drafts, @drafts, spot.table)
  }

  claim if succeeds and shape is :leaf(_) {
    result.size == 1 and column_of(result[0]) == old @drafts[spot.table].table.columns.size
  }

  match shape {
    :leaf(leaf) => [@add_leaf(leaf, spot, is_optional: false)]
    :optional(:leaf(leaf), :nulls) => [@add_leaf(leaf, spot, is_optional: true)]
    :optional(inner, :nulls) => {
      first = @drafts[spot.table].table.columns.size
      homes = @add_shape(inner, Spot { ..spot, only_when: none })
      @drafts[spot.table].make_optional(first, spot.only_when)
      homes
    }
    :optional(inner, :flag) => {
      flag_spot = Spot { ..spot, origin: "whether {spot.origin} is there" }
      flag = @add_cell("has_{spot.name_or("value")}", :bool, flag_spot, is_optional: false)
      [Home.column(flag)] + @add_shape(inner, Spot { ..spot, only_when: :is_true(flag) })
    }
    :embedded(members) => {
      prefix = if spot.name.is_empty() { "" } else { "{spot.name}_" }
      var homes = List<Home>()
      for member in members {
        var member_spot = copy spot
        member_spot.name = prefix + snake_case(member.name)
        member_spot.origin.add(".{member.name}")
        homes.append(@add_shape(member.shape, member_spot))
      }

      homes
    }
    :collection(collection, item) => [:list_table(@add_list_table(collection, item, spot))]
  }
}

// Adds a column that's filled in just the rows that can have its value.
fn Builder.add_cell(edit self, name: Str, kind: Primitive, spot: Spot, is_optional: Bool) -> Size {
  claim if succeeds {
    grew(old @drafts, @drafts)
      and spot.table < @drafts.size
      and result == old @drafts[spot.table].table.columns.size
      and result < @drafts[spot.table].table.columns.size
  }

  edit draft = @drafts[spot.table]
  if draft.table.columns.size >= max_columns {
    fail TooLarge { reason: "takes its table over PostgreSQL's limit of {max_columns} columns" }
  }

  column = draft.add_column(name, kind, not is_optional and spot.only_when is none, spot.origin)
  if spot.only_when is some(condition) {
    draft.table.checks.push(
      if is_optional {
        :filled_only_when(column, condition)
      } else {
        :filled_exactly_when(column, condition)
      }
    )
  }

  column
}

fn Builder.add_leaf(edit self, leaf: Leaf, spot: Spot, is_optional: Bool) -> Home {
  claim if succeeds {
    grew(old @drafts, @drafts)
      and are_new([result], old @drafts, @drafts, spot.table)
      and column_of(result) == old @drafts[spot.table].table.columns.size
  }

  name = if leaf is :reference(to) { @reference_name(to, spot) } else { spot.name_or("value") }
  column = @add_cell(name, @model.stored_type(leaf), spot, is_optional)
  if spot.is_unique { @drafts[spot.table].table.unique_keys.push([column]) }
  :reference(entity) = leaf else return :column(column)

  target = @layout.home_of[entity]
  allowed = @model.entities[entity].concrete_types
  if @layout.tables[target].holds.size == allowed.size {
    @refer_to_object(spot.table, [column], target, is_owner: false)
    return :column(column)
  }

  // The target's table has objects of other types too, so its key alone would allow those.
  is_required = @drafts[spot.table].table.columns[column].is_required
  subtype_spot = Spot {
    ..spot,
    origin: "the type of {spot.origin}",
    only_when: if is_required { none } else { :is_filled(column) },
  }

  subtype = @add_cell("{name}_subtype", :text, subtype_spot, is_optional: false)
  @drafts[spot.table].table.checks.push(:one_of(subtype, @model.names_of(allowed)))
  @refer_to_object(spot.table, [column, subtype], target, is_owner: false)
  :typed_reference(column, subtype, @model.entities[entity].family)
}

fn Builder.reference_name(self, entity: Size, spot: Spot) -> Text {
  key = snake_case(@model.key_of(entity).name)
  if not spot.name.is_empty() { return "{spot.name}_{key}" }

  // A linking table may link an entity to itself.
  name = "{snake_case(@model.entities[entity].name)}_{key}"
  if @drafts[spot.table].column_names.taken.has(name) { "other_{name}" } else { name }
}

fn Builder.add_list_table(edit self, collection: Collection, item: Shape, spot: Spot) -> ListTable {
  require collection is :list or item is :leaf(_)
  claim if succeeds {
    grew(old @drafts, @drafts) and are_new([:list_table(result)], old @drafts, @drafts, spot.table)
  }

  owner = @drafts[spot.table]
  owner_key = owner.table.primary_key()
  if owner_key.size >= max_key_columns {
    fail TooLarge { reason: "needs a key over PostgreSQL's limit of {max_key_columns} columns" }
  }

  list_name = spot.name_or("items")
  name = "{owner.stem}_{list_name}"
  key_names = owner.key_names + ["{list_name}_position"]
  table = @add_table(name, "Each item of {spot.origin}.", name, key_names)
  edit draft = @drafts[table]
  for column in owner_key {
    _ = draft.add_column(key_names[column], owner.table.columns[column].kind, true, "its owner")
  }

  draft.table.foreign_keys.push(ForeignKey {
    columns: owner_key,
    target: spot.table,
    target_columns: owner_key,
    is_owner: true,
  })

  // The next column ends the key. In a set it's the item, which so can't be there twice.
  draft.table.key_size = owner_key.size + 1
  if collection is :list {
    position = draft.add_column("position", :int, true, "its place in the list, from 0")
    draft.table.checks.push(:not_negative(position))
  }

  item_spot = Spot {
    table,
    name: "",
    origin: "{spot.origin}[]",
    only_when: none,
    is_unique: spot.is_unique,
  }

  spec begun = @drafts
  homes = @add_shape(item, item_spot)
  spec area = added(begun, @drafts, table)
  ListTable { table, collection, owner_key_size: owner_key.size, homes, area: proof_only(area) }
}
