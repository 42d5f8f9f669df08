# tablemap

Lowers a model of entities, subtypes and relationships to PostgreSQL tables, and shows that sample
objects survive the trip to rows and back.

Build it with `stet release -o out/tablemap`. That runs the tests, which need PostgreSQL installed.
The program itself never connects to a database.

    out/tablemap tables examples/shop.model                           # the SQL, in creation order
    out/tablemap check examples/shop.model examples/shop.json         # the trip there and back
    out/tablemap split examples/shop.model examples/shop.json         # the objects' rows, as JSON
    out/tablemap split examples/shop.model examples/shop.json --sql   # or as INSERT statements
    out/tablemap rebuild examples/shop.model examples/shop.rows.json  # the rows' objects

Objects or rows can be `-`, for standard input. The exit code is 1 if the model, the objects or the
rows are refused, 2 for a wrong command line or a file that can't be read, 3 if output was lost, and
4 if `check` finds that valid objects didn't come back, which would be a bug in tablemap.

## Models

    value Address { street: text?, city: text? }

    abstract entity Party stored as joined {
      key id: int
      unique email: text
      address: Address?  // A comment.
    }

    entity Person extends Party { employer: Company?, phones: list<text> }
    entity Company extends Party { contact: Person, partners: set<Company> }

An entity and its subtypes are a family. The entity at the top has the family's one `key`, and says
how it's stored:

| `stored as` | Tables |
|-|-|
| `single` | One for the whole family. |
| `joined`, the default | One for each entity, with the fields that it declares. |
| `concrete` | One for each entity that isn't abstract, with its inherited fields too. If there are several, a table of the family's keys keeps those unique, and is what references to a supertype point at. |

| A field's type | Becomes |
|-|-|
| `int`, `bool`, `text`, `date`, `decimal(DIGITS, PLACES)` | A column. |
| An entity | A foreign key, which only allows that entity and its subtypes. |
| A `value` | A column for each of its fields, such as `address_city`. |
| `list<T>`, of any type | A table, with the owner's key and a `position`. For entities, that's a linking table. |
| `set<T>`, of plain values or entities | The same with no position, and no item twice. |
| `T?` | Columns that may be null. A value, a list or a set also gets a flag, such as `has_address`, which tells an absent one from an empty one. |

So `Company` is many-to-one, and `set<Company>` or `list<Company>` is many-to-many. With `unique`
before the field's name, they're one-to-one and one-to-many. examples/shop.sql shows what
examples/shop.model becomes.

## Objects and rows

Objects are a JSON array. Each has a `$type`, and a reference is the key of another object in the
array. An optional field is absent if it's null or left out.

    [{"$type": "Person", "id": 1, "email": "ada@example.com", "address": {}, "phones": ["2", "1"]},
     {"$type": "Company", "id": 2, "email": "hi@example.com", "contact": 1, "partners": []}]

Rows are a JSON object with an array for each table, in any order, as PostgreSQL's `json_agg` writes
them. See examples/shop.rows.json.

## What's proved, and what isn't

**Proved**
- A field's value that's been flattened to cells and item rows reads back the same, with its lists
  in order, and an absent embedded value is never flattened like one that's there. Putting those
  cells in tables, numbering the items and finding an object's subtype are only tested.
- The code that hands out names never gives one twice, or one so long that PostgreSQL would cut it.
  That every table and column gets its name there is only tested.

**Checked on every run**
- The plan creates each table once, after any that it's created with a key to, and two tables that
  refer to each other both have those keys added afterwards. This is proved from a check, made on
  every run, of how the tables were grouped. Writing the plan as SQL is only tested.
- `check` only succeeds if the rebuilt objects equal the samples.
- `rebuild` only succeeds if its objects split into exactly the rows that it was given.

**Tested**
- The whole trip, on generated models with every strategy and with names that collide.
- On a real PostgreSQL: that the SQL runs, that it accepts the rows, that the objects come back from
  it, and that the example's constraints refuse wrong rows.
- That invalid models, invalid objects and damaged rows are refused.
