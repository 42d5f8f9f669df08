// Relationships that are named from both ends.

value Line { product: Product, quantity: int }

entity Customer {
  key id: int
  orders: set<Order> inverse of customer
  web_orders: set<Web> inverse of customer
  name: text
  card: Card? inverse of holder
}

entity Product {
  key code: text
  sold_online: set<Web> inverse of lines.product
}

entity Card { key id: int, unique holder: Customer }
abstract entity Order stored as concrete { key id: int, customer: Customer, lines: list<Line> }
entity Web extends Order {}
entity Shop extends Order {}
