# Reviews

## 2027-01-07, second review, at 98f729a

The code is the same as in the review below, so its bug and its gaps still stand.

Bugs 1 and 2 use this script, as `python3 gen.py TYPES COUNT`. It writes a `single` family whose
subtypes have six fields each, and some objects. Both were seen in the release build.

    import json, sys
    types, count = map(int, sys.argv[1:])
    with open("m.model", "w") as m:
        print("abstract entity E stored as single { key id: int }", file=m)
        for t in range(types):
            print(f"entity E{t} extends E {{", *(f"f{j}: int" for j in range(6)), "}", file=m)
    json.dump([{"$type": f"E{i % types}", "id": i, **{f"f{j}": j for j in range(6)}}
               for i in range(count)], open("o.json", "w"))

### Bug 1: `rebuild` takes minutes on a `single` family with many subtypes

    python3 gen.py 200 25000                 # 2 MB of objects, for 1,202 columns
    tablemap split m.model o.json > r.json   # 494 MB, in 3 s
    tablemap rebuild m.model r.json

**The right answer** takes seconds. `check` takes these objects there and back in 6 s, and Python
parses r.json in 6 s. `rebuild` itself reads 459 MB of narrower rows (`gen.py 10 500000`) in 15 s.

**What happened:** it took 127 s. With `gen.py 100 50000`, which has 602 columns, the development
build took 84 s. The review below saw that wide rows are slow, but used wide objects. Here small
ones are enough.

### Bug 2: `rebuild` refuses rows that `split` made, once they reach 1 GiB

    python3 gen.py 200 60000                 # 5 MB of objects
    tablemap split m.model o.json > r.json   # 1.19 GB, and exits with 0
    tablemap rebuild m.model r.json

**The right answer** is the 60,000 objects. SPEC.md and NOTES.md's rule 1 say that every valid
object comes back, and neither README.md nor NOTES.md limits a file's size. `check` says that these
"came back the same".

**What happened:** `r.json: is too large: the limit is 1073741823 bytes`, and exit code 1. The same
happens with `gen.py 100 120000`. No data is lost. The owner may prefer just to state the limit.

### Bug 3 (minor): a half-filled value in a list is blamed on the wrong table, if it has a flag

    value Money { amount: int, currency: text }
    value Line { price: Money? }
    entity Order { key id: int, lines: list<Line> }

    {"order": [{"id": 1}],
     "order_lines": [{"order_id": 1, "position": 0, "has_price": true, "price_amount": 5}]}

**The right answer** from `rebuild` is a refusal that names `order_lines`, where the half-filled row
is. TICKET.md says that `rebuild` "names the table". PostgreSQL names `order_lines`, and so does
`rebuild` if `price` is `without flag`.

**What happened:** `order: the row {"id": 1} has a null where lines needs a value`. That row has no
null, and nothing says which item or column is wrong. It was so before the ticket too, but it also
happens inside a value without a flag: with `value Line { ship: Ship? without flag }` and
`value Ship { fee: Money? }`, for a fee that has no currency.

### What else I tried, and found nothing in

- The build from before the last ticket, against this one: 1,500 variants of the examples that don't
  say `without flag`, some of them damaged. Every command gave the same output, message and exit
  code. The 16 given cases pass too.
- Through `psql`: every Unicode character but NUL, texts that look like SQL or psql's commands, and
  early dates, also with `standard_conforming_strings` off and another `DateStyle`. Entities named
  like PostgreSQL's types, 799 references to a subtype, 1,599 `unique` fields, a set under 30 lists,
  a cycle of 30,000 objects, and a list of a million.
- JSON with escaped names, texts that look like half a surrogate pair, huge exponents, a byte-order
  mark, or two documents. Closed standard streams, and files that are pipes.
- 500 inverse fields over 200,000 objects, keys that differ only in their high bits, lists four
  deep with 750,000 items, and a text of 50 million characters. Nothing took over 4 s.

I saw two more things, and don't count them as bugs:
- An int of 2^53 or more, or a decimal of 16 digits or more, is accepted in quotes, though `"24.50"`
  is refused. Its value is kept exactly.
- With rows in 6,000 tables, the one transaction of `split --sql` fails on a PostgreSQL whose
  `max_locks_per_transaction` is 64, with 60 connections. Its error names that setting.

## 2027-01-07, at ac91448

### Bug: objects of two families that refer to each other can't be deleted together

    entity Team { key id: int, members: list<Player> }
    entity Player { key id: int, team: Team }

    [{"$type": "Team", "id": 1, "members": [1]}, {"$type": "Player", "id": 1, "team": 1}]

Run the SQL of `tables` and of `split --sql` on PostgreSQL. Then, in one transaction:

    DELETE FROM team; DELETE FROM player;

**The right answer** is that it commits, and leaves every table empty. NOTES.md says that deleting a
row deletes its subtype's rows and its lists, and that an object that another refers to can't be
deleted "unless that one is deleted too". It does commit if `members` is a plain `Player`.

**What happened:** a foreign key violation, in either order, and after `SET CONSTRAINTS ALL
DEFERRED` too. No data is lost. It works if the rows of `team_members` are deleted by hand first. As
one statement, `WITH a AS (DELETE FROM player) DELETE FROM team` works, but not the other way round.

The same happens with a subtype's field in place of the list:

    entity Party stored as joined { key id: int }
    entity Company extends Party { account: Account }
    entity Account { key id: int, owner: Party }

    [{"$type": "Company", "id": 1, "account": 1}, {"$type": "Account", "id": 1, "owner": 1}]

`DELETE FROM party; DELETE FROM account;` is refused in either order. So it is with `concrete`, on
`party_keys`. With `single`, both orders are accepted.

### Known gaps, for the owner to decide

README.md or NOTES.md names each of these. I tried them, and they could hurt a user.

- **The database accepts changes that leave broken objects.** On examples/shop.model, `DELETE FROM
  cash` succeeds and leaves the payment's row in `payment_keys`. `rebuild` then refuses all of the
  rows. The database also accepts a gap in a list, a NaN, a date of `infinity`, and an object with
  nobody for an inverse of plain type `T`.
- **It accepts list rows under an absent value.** With `value D { day: int, stops: list<text> }` and
  `d: D? without flag`, `UPDATE a SET d_day = NULL` succeeds while the stops are still there. The
  ticket's "half-filled" could be read to cover that.
- **`rebuild` takes a table that's left out as empty, with no warning.** For `entity A { key id: int,
  l: list<int> }`, the rows `{"a": [{"id": 1}]}` give `"l": []`. An export that forgot a list's
  table loses every one of those lists, and exits with 0.
- **`check` passes samples that PostgreSQL refuses.** A `unique` text of 3,000 random hex digits
  passes, and its INSERT fails as too large for the index.
- **`without flag` is refused on a value whose columns can all be null,** such as README.md's
  `Address`, though the ticket allows any optional embedded value. It's NOTES.md's open question.

### What else I tried, and found nothing in

- 2,500 models from a generator of my own, with all three strategies, names that collide or are cut,
  nested values with and without flags, and inverse fields. Each went through `split`, a shuffle,
  `rebuild` and `check`, and came back as its generator expected. 400 also went through PostgreSQL.
- The edges of ints, decimals and dates, odd Unicode and broken UTF-8, repeated names, nulls in every
  kind of place, `without flag` on the wrong types, and lists nested thousands deep.
- 12,000 damaged copies of the shop's model, objects and rows, and its rows cut short at each byte.
  None panicked. Also a linked model, a full disk, and `split | rebuild | check`.
- Large inputs: 200,000 objects, lists as long, 3,000 entities, and 300 subtypes side by side or in a
  chain. Nothing took over 12 s. Wide rows are the slowest: 27 MB of objects takes 1 s with 100
  columns, and 11 s with 1,600.
