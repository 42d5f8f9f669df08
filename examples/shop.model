// A small shop, with a family of subtypes for each way to store one.

value Address {
  street: text?
  city: text?
}

abstract entity Party stored as joined {
  key id: int
  name: text
  address: Address?
}

entity Person extends Party {
  born: date?
  employer: Company?
}

entity Company extends Party {
  contact: Person
}

abstract entity Product stored as single {
  key code: text
  price: decimal(8, 2)
  tags: set<text>
}

entity Book extends Product {
  authors: list<Person>
}

entity Voucher extends Product {
  book: Book?
}

abstract entity Payment stored as concrete {
  key id: int
  amount: decimal(8, 2)
}

entity Cash extends Payment {}

entity Transfer extends Payment {
  is_cleared: bool
}

value Line {
  product: Product
  quantity: int
}

entity Order {
  key number: int
  buyer: Party
  lines: list<Line>
  unique payment: Payment?
}
