# Reviews

## 2027-01-07, at ac91448

### Bug: objects of two families that refer to each other can't be deleted together

    entity Team { key id: int, members: list<Player> }
    entity Player { key id: int, team: Team }

    [{"$type": "Team", "id": 1, "members": [1]}, {"$type": "Player", "id": 1, "team": 1}]

Run the SQL of `tables` and of `split --sql` on PostgreSQL. Then, in one transaction:

    DELETE FROM team; DELETE FROM player;

**The right answer** is that it commits, and leaves every table empty. NOTES.md says that deleting a
row deletes its subtype's rows and its lists, and that an object that another refers to can't be
deleted "unless that one is deleted too". It does commit if `members` is a plain `Player`.

**What happened:** a foreign key violation, in either order, and after `SET CONSTRAINTS ALL
DEFERRED` too. No data is lost. It works if the rows of `team_members` are deleted by hand first. As
one statement, `WITH a AS (DELETE FROM player) DELETE FROM team` works, but not the other way round.

The same happens with a subtype's field in place of the list:

    entity Party stored as joined { key id: int }
    entity Company extends Party { account: Account }
    entity Account { key id: int, owner: Party }

    [{"$type": "Company", "id": 1, "account": 1}, {"$type": "Account", "id": 1, "owner": 1}]

`DELETE FROM party; DELETE FROM account;` is refused in either order. So it is with `concrete`, on
`party_keys`. With `single`, both orders are accepted.

### Known gaps, for the owner to decide

README.md or NOTES.md names each of these. I tried them, and they could hurt a user.

- **The database accepts changes that leave broken objects.** On examples/shop.model, `DELETE FROM
  cash` succeeds and leaves the payment's row in `payment_keys`. `rebuild` then refuses all of the
  rows. The database also accepts a gap in a list, a NaN, a date of `infinity`, and an object with
  nobody for an inverse of plain type `T`.
- **It accepts list rows under an absent value.** With `value D { day: int, stops: list<text> }` and
  `d: D? without flag`, `UPDATE a SET d_day = NULL` succeeds while the stops are still there. The
  ticket's "half-filled" could be read to cover that.
- **`rebuild` takes a table that's left out as empty, with no warning.** For `entity A { key id: int,
  l: list<int> }`, the rows `{"a": [{"id": 1}]}` give `"l": []`. An export that forgot a list's
  table loses every one of those lists, and exits with 0.
- **`check` passes samples that PostgreSQL refuses.** A `unique` text of 3,000 random hex digits
  passes, and its INSERT fails as too large for the index.
- **`without flag` is refused on a value whose columns can all be null,** such as README.md's
  `Address`, though the ticket allows any optional embedded value. It's NOTES.md's open question.

### What else I tried, and found nothing in

- 2,500 models from a generator of my own, with all three strategies, names that collide or are cut,
  nested values with and without flags, and inverse fields. Each went through `split`, a shuffle,
  `rebuild` and `check`, and came back as its generator expected. 400 also went through PostgreSQL.
- The edges of ints, decimals and dates, odd Unicode and broken UTF-8, repeated names, nulls in every
  kind of place, `without flag` on the wrong types, and lists nested thousands deep.
- 12,000 damaged copies of the shop's model, objects and rows, and its rows cut short at each byte.
  None panicked. Also a linked model, a full disk, and `split | rebuild | check`.
- Large inputs: 200,000 objects, lists as long, 3,000 entities, and 300 subtypes side by side or in a
  chain. Nothing took over 12 s. Wide rows are the slowest: 27 MB of objects takes 1 s with 100
  columns, and 11 s with 1,600.
