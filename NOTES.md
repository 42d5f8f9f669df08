# Notes

## Rules that must always hold
1. Every valid object comes back from its rows with the same subtype, values and list order, and
   with any inverse fields that it gave, up to README.md's limit on a file's size. So an absent
   embedded value never turns into one whose fields are all empty, or the other way.
2. Samples or rows that don't fit the model are refused, and never rounded, dropped or mended. That
   includes rows that leave out a table, and a half-filled value, with a flag or without: one that
   has something in one of its columns, and null in another that it needs.
3. The SQL runs from top to bottom: nothing refers to a table that doesn't exist yet, and tables
   that refer to each other get their linking constraints after both exist.
4. The database accepts the rows of valid objects, up to its limits on bytes, and never accepts a
   half-filled value.
5. Two things never share a table or a column because their names are alike.
6. An inverse field adds or changes no table, constraint or row, and never disagrees with the stored
   end: an object is in it exactly when it's of the field's type, or a subtype, and refers to the
   field's owner along the field's path.
7. Objects that nothing else refers to can be deleted together, and deleting as README.md says
   never leaves a reference to nothing.

## Other rules
- A model is refused if a table would have over 1,600 columns, or if lists nest over 31 deep, since
  PostgreSQL couldn't create it. So is a value that contains itself, and an abstract entity with no
  concrete subtype.
- A value can have 10,000 fields, counting those of the values in it, and values can nest 100 deep.
- After a field's type, `inverse` begins the next field unless `of` follows it. An inverse field
  can't have the name of another field, stored or inverse, that its entity declares or inherits.
- After a field's type, `without` begins the next field unless `flag` follows it. A field that's
  `without flag` leaves its `has_` name free for another column.
- All input and output is UTF-8, and the SQL leaves it to the client to tell PostgreSQL so. A
  model's lines can end in LF, CR LF or CR.
- An `int` has 64 bits, a decimal has at most 18 digits, a date is in the years 1 to 9999, and a
  text can't have a NUL. A decimal comes back with all of its places, as in 24.50.
- A number can't be in quotes, unless it's an int whose size is 2^53 or more, or a decimal of 16 or
  more significant digits. Its value is kept exactly.
- A stored list or set that isn't optional has to be given, even if it's empty. An inverse set
  that's given can't have an item twice, as a stored one can't.
- Objects are printed in order of family and key, and a set's items in ascending order.
- A text's control characters and direction marks are printed as escapes, such as `\u200f`.
- `check` lines up cells that are up to 80 characters wide. A wider one is shown whole, and pushes
  the rest of its row along.
- SQL names are in snake_case and always quoted. One that's taken gets `_2`, `_3` and so on. A
  table's is cut to 62 bytes, and gets `t_` in front if it begins with `pg_`. Others are cut to 63,
  a key's ahead of its `_pkey` or `_key`, and an index's ahead of its `_idx`. Indexes are named
  last. If two subtypes in one table have a stored field of the same name, each column begins with
  its subtype's name. A comment beside each column says which field it holds.
- In a family with several concrete types, each entity's table has a `subtype` column. So does a
  reference to a subtype that shares its table with others.
- In a `concrete` family, a `unique` field that several types share is stored in the table of keys.
- Keys on a cycle of tables, and references within one family or one circle of families, are checked
  when the transaction commits. Any other is checked at the end of each statement.
- `rebuild` refuses a half-filled value by the table that holds its row, that row's key, and a
  column that it lacks. If its flag is false it lacks nothing, and is refused by a cell that it has.
- Only the first mistake is reported, and nothing else is printed.
