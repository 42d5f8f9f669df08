[
  {"$type": "Person", "id": 1, "name": "Ada", "born": "1985-12-10", "employer": 3,
   "address": {"street": "12 Mill Lane", "city": "Leeds"}},
  {"$type": "Person", "id": 2, "name": "Brian", "address": {}},
  {"$type": "Company", "id": 3, "name": "O'Neil & Co", "contact": 1},

  {"$type": "Book", "code": "B-1", "price": 24.5, "tags": ["sql", "design"], "authors": [2, 1]},
  {"$type": "Voucher", "code": "V-1", "price": 10, "tags": [], "book": "B-1"},

  {"$type": "Cash", "id": 1, "amount": 10},
  {"$type": "Transfer", "id": 2, "amount": 83.5, "is_cleared": true},

  {"$type": "Order", "number": 100, "buyer": 3, "payment": 2, "lines": [
    {"product": "V-1", "quantity": 1},
    {"product": "B-1", "quantity": 3}
  ]},
  {"$type": "Order", "number": 101, "buyer": 2, "lines": []}
]
