# Notes

## Open questions about the spec
- **Which database?** The spec names none. The SQL is PostgreSQL's, which can add a constraint to a
  table that exists, as the spec needs. SQLite can't.
- **How are models and samples written?** The spec doesn't say. Models are in a small language of
  their own, and objects and rows are JSON.
- **Who picks an object's key?** The model does: each family has one `key` field, which the samples
  fill in. There are no generated keys, and no keys of several fields.

## Rules that must always hold
1. Every valid object comes back from its rows with the same subtype, values and list order.
2. An absent embedded value never turns into one whose fields are all empty, or the other way.
3. The SQL runs from top to bottom: nothing refers to a table that doesn't exist yet, and tables
   that refer to each other get their linking constraints after both exist.
4. The database accepts the rows of valid objects.
5. Two things never share a table or a column because their names are alike.
6. A sample or a row that doesn't fit the model is refused. It's never rounded, dropped or mended.
