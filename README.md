# tablemap

tablemap works out the PostgreSQL tables for an application's objects. You describe the objects in a
small model, with their subtypes, embedded values, lists and relationships, and it prints the SQL
that creates the tables. It can also turn sample objects into rows and back, so that you can see how
they'd be stored before you adopt the design. It never connects to a database.

## A first example

Build the program with `stet build -o out/tablemap`, and run these commands from the project's top.

In this model, a person may have an address, and has a list of phone numbers.

```console
$ cat examples/people.model
value Address { city: text? }
entity Person { key id: int, address: Address?, phones: list<text> }
```

`tables` prints the SQL, in an order that runs from top to bottom. The address becomes columns of
`person`, and the list gets a table of its own.

```console
$ out/tablemap tables examples/people.model
-- Each Person.
CREATE TABLE "person" (
  "id" BIGINT NOT NULL,  -- Person.id
  "has_address" BOOLEAN NOT NULL,  -- whether Person.address is there
  "address_city" TEXT,  -- Person.address.city
  CONSTRAINT "person_pkey" PRIMARY KEY ("id"),
  CHECK ("address_city" IS NULL OR "has_address" IS TRUE)
);

-- Each item of Person.phones.
CREATE TABLE "person_phones" (
  "person_id" BIGINT NOT NULL,  -- its owner
  "position" BIGINT NOT NULL,  -- its place in the list, from 0
  "value" TEXT NOT NULL,  -- Person.phones[]
  CONSTRAINT "person_phones_pkey" PRIMARY KEY ("person_id", "position"),
  CHECK ("position" >= 0),
  FOREIGN KEY ("person_id") REFERENCES "person" ("id") ON DELETE CASCADE
);
```

`check` splits sample objects into rows, rebuilds them from those rows alone, and shows both.

```console
$ cat examples/people.json
[{"$type": "Person", "id": 1, "address": {"city": "York"}, "phones": ["555-2", "555-1"]},
 {"$type": "Person", "id": 2, "address": {}, "phones": []},
 {"$type": "Person", "id": 3, "phones": []}]
$ out/tablemap check examples/people.model examples/people.json
person: Each Person.
  id  has_address  address_city
  1   true         "York"
  2   true         null
  3   false        null

person_phones: Each item of Person.phones.
  person_id  position  value
  1          0         "555-2"
  1          1         "555-1"

Rebuilt from those rows:
  {"$type": "Person", "id": 1, "address": {"city": "York"}, "phones": ["555-2", "555-1"]}
  {"$type": "Person", "id": 2, "address": {"city": null}, "phones": []}
  {"$type": "Person", "id": 3, "address": null, "phones": []}

3 objects became 5 rows in 2 tables, and came back the same.
```

The phone numbers kept their order. Person 2 has an empty address and person 3 has none, and
`has_address` keeps the two apart. examples/shop.model is a larger model, with subtypes and
relationships.

## Commands

| Command | It prints |
|-|-|
| `tablemap tables MODEL` | The SQL that creates the tables. |
| `tablemap check MODEL OBJECTS` | The objects' rows, and the objects that came back from them. |
| `tablemap split MODEL OBJECTS` | The objects' rows as JSON, or with `--sql` as INSERT statements. |
| `tablemap rebuild MODEL ROWS` | The objects that the rows hold. |

OBJECTS or ROWS can be `-`, for standard input, so you can pipe `split` into `rebuild`.

The exit code is 1 if the model, the objects or the rows are refused, 2 for a wrong command line or
a file that can't be read, and 3 if output was lost. It's 4 if `check` finds that valid objects
didn't come back, which would be a bug in tablemap. A closed pipe, as with `| head`, ends it quietly
with 141.

## Models

    value Address { street: text?, city: text? }

    abstract entity Party stored as joined {
      key id: int
      unique email: text
      address: Address?  // A comment.
    }

    entity Person extends Party { employer: Company?, phones: list<text> }
    entity Company extends Party { contact: Person, partners: set<Company> }

An entity and its subtypes are a family. The entity at the top has the family's one `key`, and says
how it's stored:

| `stored as` | Tables |
|-|-|
| `single` | One for the whole family. |
| `joined`, the default | One for each entity, with the fields that it declares. |
| `concrete` | One for each entity that isn't abstract, with its inherited fields too. If there are several, a table of the family's keys keeps those unique, and is what references to a supertype point at. |

| A field's type | Becomes |
|-|-|
| `int`, `bool`, `text`, `date`, `decimal(DIGITS, PLACES)` | A column. |
| An entity | A foreign key, which only allows that entity and its subtypes. |
| A `value` | A column for each of its fields, such as `address_city`. |
| `list<T>`, of any type | A table, with the owner's key and a `position`. For entities, that's a linking table. |
| `set<T>`, of plain values or entities | The same with no position, and no item twice. |
| `T?` | Columns that may be null. A value, a list or a set also gets a flag, such as `has_address`, which tells an absent one from an empty one. |
| `T? without flag`, for a value T | The same columns with no flag. They're all null if it's absent. |

So `Company` is many-to-one, and `set<Company>` or `list<Company>` is many-to-many. With `unique`
before the field's name, they're one-to-one and one-to-many. examples/shop.sql shows what
examples/shop.model becomes.

### An optional value without its flag

    value Money { amount: decimal(8, 2), currency: text }
    entity Order { key id: int, shipping: Money? without flag }

This has no `has_shipping` column, and `rebuild` refuses rows that have one. An order with no
shipping has null in `shipping_amount` and `shipping_currency`. Objects are written and printed the
same either way.

- It can be said of an entity's field or a value's, if its type is an optional embedded value. On
  any other, such as `text?`, `Money`, `list<Money>?` or `list<Money?>`, the model is refused.
- It applies to that field alone. Optional values and lists inside it keep their own flags.
- A half-filled value, such as an amount with no currency, is refused by a `CHECK` and by `rebuild`.
- The value needs a column that's never null while it's there: a required plain field or reference,
  or the flag of something inside it. Otherwise an empty one would look absent, so the model is
  refused. `Address` above has no such column, and has to keep its flag. A required list or set
  isn't enough, since it may be empty.

### Naming a relationship from both ends

An entity's field that ends in `inverse of PATH` isn't stored. It holds the objects that refer to
this one along PATH, each once, so the two ends can't disagree.

    value Line { product: Product, quantity: int }

    entity Order { key id: int, customer: Customer, lines: list<Line> }
    entity Card { key id: int, unique holder: Customer }
    entity Product { key code: text, sold_in: set<Order> inverse of lines.product }

    entity Customer {
      key id: int
      orders: set<Order> inverse of customer
      card: Card? inverse of holder
    }

- Its type is `set<T>`, for an entity T, and it holds T's subtypes too. If PATH is a `unique` field,
  it can also be `T?` or `T`. It's inherited, and can't be `key`, `unique` or in a value.
- PATH is a stored field of T, and then any fields of embedded values. It passes through lists, sets
  and optionals, and ends at its first reference, which is to the inverse's entity or a supertype.
- A sample can leave it out. If it's given, it has to agree with the stored end, which is never
  filled in from it. Null means nobody, and only fits `T?`. `rebuild` and `check` always print it.
- With plain `T`, an object that nobody refers to is refused, though not by the database.
- It adds no table, column, constraint or row. `tables` ends with an index for each column that it's
  read by, unless that's the first of a primary key or a unique constraint, as `holder_id` is:

      -- These indexes serve the inverse fields.
      CREATE INDEX "order_customer_id_idx" ON "order" ("customer_id");
      CREATE INDEX "order_lines_product_code_idx" ON "order_lines" ("product_code");

Try `out/tablemap check examples/orders.model examples/orders.json`.

## Objects and rows

Objects are a JSON array. Each has a `$type`, and a reference is the key of another object in the
array. A stored optional field is absent if it's null or left out.

    [{"$type": "Person", "id": 1, "email": "ada@example.com", "address": {}, "phones": ["2", "1"]},
     {"$type": "Company", "id": 2, "email": "hi@example.com", "contact": 1, "partners": []}]

Rows are a JSON object with an array for each table, in any order, as PostgreSQL's `json_agg` writes
them. See examples/shop.rows.json. `rebuild` refuses rows that leave out one of the model's tables,
so write an empty one as `[]` or `null`. A column that's left out is null.

## Deleting objects

Delete an object's row from the table that has a row for every object of its family, whatever the
object's own type is. Its rows in its subtypes' tables and its lists' tables go with it.

| `stored as` | Delete from | In the shop |
|-|-|-|
| `single` | The family's one table. | `product` |
| `joined` | The table of the entity at the top. | `party`, and not `person` or `company` |
| `concrete` | The table of the family's keys. If only one entity isn't abstract there's none, so use that entity's table. | `payment_keys`, and not `cash` or `transfer` |

The database then refuses to leave a reference to nothing, by the commit at the latest. To delete
objects along with those that refer to them, use one transaction, and start with those that refer.
Within a family, or among families that refer to each other in a circle, any order will do.

    BEGIN;
    DELETE FROM "order" WHERE number = 100;
    DELETE FROM payment_keys WHERE id = 2;
    COMMIT;

**Deleting from any other table breaks the object, and the database may not notice.**
- From a subtype's table, it leaves the object's rows in the tables above, and references to those
  still pass. `DELETE FROM transfer` succeeds, though order 100 refers to that payment, which now
  has only a key. `rebuild` then refuses all of the rows, saying that the one in `transfer` is
  missing. In a `concrete` family this goes for the top entity's own table too.
- From a list's or a set's table, it only removes items. If that leaves a gap in a list's positions,
  `rebuild` refuses the rows.

## Limits

A file of objects or rows has to be under 1 GiB, so 1,073,741,823 bytes at most, and so does
standard input. That goes for rows that `split` wrote too. They have every column of their table, so
in a `single` family with many subtypes, a few megabytes of objects can make more than `rebuild`
reads. Leaving out null columns makes a file smaller, but they still take time and memory.

PostgreSQL has limits on bytes, and `check` doesn't see them. A sample that's over one is accepted,
and its INSERT then fails:
- A key, a `unique` text or a set's item can take about 2,700 bytes, which is the most for an entry
  in an index. An item's bytes include its owner's key.
- A row can take about 8 KB, which 1,100 ints or 460 texts of 20 letters are over. A long text is
  moved out of its row, and can take 1 GB.

The sizes of an entry and a row are counted after compression, so a longer text may still fit.

`split --sql` inserts all of the rows in one transaction. With rows in thousands of tables, that can
fail until PostgreSQL's `max_locks_per_transaction` is raised.

The constraints can't see every mistake. The database accepts a gap in a list's positions, a missing
subtype row, and a list's rows under an absent value or an owner of the wrong subtype. It also
accepts a decimal that's NaN, a date outside the years 1 to 9999, and an object with nobody for an
inverse field of plain type `T`. `rebuild` refuses all of those.

NOTES.md has the limits on the size of a model, and on numbers, dates, texts and names.

## What's proved, and what's only tested

The heart of the trip is proved: if `rebuild` accepts the rows that `split` made, in any order, it
returns the very objects that were split. None is lost or added, each has the same subtype, values
and list order, and an absent embedded value never trades places with an empty one
(src/round_trip.stet). That `rebuild` does accept those rows is only tested.

The proofs hold for every model, but they're about models, objects and rows in memory. Reading a
model's text, reading and writing JSON, and writing SQL are only tested, and so are the columns'
types and the tables' constraints. A proof says nothing about a run that panics.

### What else is proved

- `split` gives an object a row in each of its tables, with its key, its subtype and its cells, and
  gives a list a row for each item, numbered from 0 (src/storage.stet). Which tables a strategy
  gives an object is only tested, and so is the subtype that's stored beside a reference. It's also
  only tested that no row is made twice, that no list's row lacks an owner, and that the cells of an
  absent value or of another subtype are null.
- `split` never stores a value `without flag` as only nulls if it's there. Nor does it fill one of
  that value's cells and leave a null in one of its own required plain fields or references
  (src/flat.stet). Refusing a model where such a value could be all nulls is only tested.
- An inverse field holds exactly the objects of its type, or a subtype, that refer to its owner
  along its path, each once (src/referrers.stet). If `rebuild` accepts `split`'s rows, it holds the
  same ones afterwards. Finding a type's subtypes and a path's fields is only tested, and so is the
  order that the objects are listed in.
- If a sample gives an inverse field, it's accepted exactly when it lists the objects that refer to
  the sample. No object is accepted with nobody in an inverse of plain type `T` (src/samples.stet).
- No two fields, or parts of one, share a column or a list's table. None takes the column of a key,
  a subtype or a position, except that a set's item is part of its row's key.
- No two tables have the same name, nor do two columns of one table, and PostgreSQL never has to cut
  one of those names. The names of keys and indexes, and avoiding PostgreSQL's own names, are only
  tested.

### What's checked on every run

The program checks these rules as it runs, and stops if one doesn't hold. Each check is proved to be
enough for its rule, and the proof of the trip rests on the first five.

- Each stored field of each concrete entity is in one of its tables, no two entities have the same
  name, and a table that several types share has a subtype column.
- A set's items are in ascending order when they're stored.
- A value without a flag that's there is stored with a cell that isn't null.
- `rebuild` only succeeds if its objects split into exactly the rows that it read, and none of those
  is there twice. So it drops and mends none of them. It can't tell that rows are missing if the
  rest are valid: a list whose last row was left out comes back shorter.
- No two objects of a family have the same key.
- `check` only succeeds if the rebuilt objects equal the samples. It doesn't try the SQL.
- The tables are put in an order that creates each once, after those that its CREATE TABLE refers
  to. Two tables that refer to each other both get those keys afterwards. Finding which tables each
  one refers to is only tested.

### What's only tested

Most tests use generated models and objects, which have every strategy, every kind of key and
`unique` field, decimals of 1 to 18 digits, lists of up to 300 items, and names that collide. The
tests take them through the whole trip. They compare each inverse field with a slow search of the
objects, and check that it changes no table or row and has just the right columns indexed. They also
check that `without flag` takes away only flags, and that `check` shows every text exactly.

Other tests give the program invalid models, objects with one planted mistake, and rows that leave
out a table, and expect each to be refused. Damaged rows have to be refused too, unless they're now
those of other valid objects. If a row lacks a value, the message has to name the table, the row's
key and the column.

The tests in src/postgres run on a real PostgreSQL. With 100 generated models, they check that the
SQL runs, that the database accepts the rows, and that the objects come back from it. With a row or
a cell damaged, the constraints have to refuse just what `rebuild` does, but for what they can't
see. Deleting as described above has to remove all of the objects' rows, and be refused just if an
object that's left refers to them. The damage and the deletions are tried without inverse fields.

The scripts in test/ run the built program on the first example, on 50,000 objects, on a list as
long, and on a customer with as many orders. One checks that rows and objects of about 1,600 columns
take no more than three times as long as narrow ones with as many cells.

Run the proofs with `stet prove`, and the tests with `stet test --scripts`, which needs PostgreSQL
installed. `stet release -o out/tablemap` proves and tests the program before it builds it.
