[
  {"$type": "Web", "id": 11, "customer": 1, "lines": [{"product": "A", "quantity": 3}]},
  {"$type": "Shop", "id": 10, "customer": 1,
   "lines": [{"product": "B", "quantity": 1}, {"product": "A", "quantity": 4}]},
  {"$type": "Web", "id": 9, "customer": 1,
   "lines": [{"product": "A", "quantity": 2}, {"product": "A", "quantity": 1}]},
  {"$type": "Card", "id": 7, "holder": 2},
  {"$type": "Product", "code": "B", "sold_online": []},
  {"$type": "Product", "code": "A"},
  {"$type": "Customer", "id": 2, "orders": [], "web_orders": [], "name": "Bo"},
  {"$type": "Customer", "id": 1, "orders": [11, 9, 10], "name": "Ada", "card": null}
]
