// The files in examples/, and the other models that several test files use.
pub const shop_model: Str = embed "../examples/shop.model"
pub const shop_sql: Str = embed "../examples/shop.sql"
pub const shop_objects: Str = embed "../examples/shop.json"
pub const shop_rows: Str = embed "../examples/shop.rows.json"

pub const orders_model: Str = embed "../examples/orders.model"
pub const orders_objects: Str = embed "../examples/orders.json"
pub const orders_rows: Str = embed "../examples/orders.rows.json"

pub const staff_model = `
  entity Employee stored as single {
    key id: int
    boss: Employee?
    squad: Team inverse of members
  }
  entity Manager extends Employee {
    reports: set<Employee> inverse of boss
  }
  entity Team {
    key name: text
    unique members: list<Employee>
    inverse: bool
    of: int?
  }
  `

pub const staff_objects = `
  [
    {"$type": "Manager", "id": 1, "boss": 1},
    {"$type": "Employee", "id": 2, "boss": 1},
    {"$type": "Employee", "id": 3, "boss": 2},
    {"$type": "Team", "name": "blue", "members": [3], "inverse": false, "of": null},
    {"$type": "Team", "name": "red", "members": [2, 1], "inverse": true, "of": 4}
  ]
  `

pub const shipping_model = `
  value Money { amount: decimal(8, 2), currency: text, note: text? }
  entity Order {
    key id: int
    shipping: Money? without flag
    discount: Money?
  }
  `

pub const van_model = `
  value Slot { note: text?, day: int }
  value Job { slot: Slot? without flag, fee: int }
  entity Vehicle stored as single { key id: int }
  entity Van extends Vehicle { job: Job?, seats: int }
  `
