{
  "customer": [
    {"id": 1, "name": "Ada"},
    {"id": 2, "name": "Bo"}
  ],
  "product": [
    {"code": "A"},
    {"code": "B"}
  ],
  "card": [
    {"id": 7, "holder_id": 2}
  ],
  "order_keys": [
    {"id": 9, "subtype": "Web"},
    {"id": 10, "subtype": "Shop"},
    {"id": 11, "subtype": "Web"}
  ],
  "web": [
    {"id": 9, "subtype": "Web", "customer_id": 1},
    {"id": 11, "subtype": "Web", "customer_id": 1}
  ],
  "shop": [
    {"id": 10, "subtype": "Shop", "customer_id": 1}
  ],
  "web_lines": [
    {"web_id": 9, "position": 0, "product_code": "A", "quantity": 2},
    {"web_id": 9, "position": 1, "product_code": "A", "quantity": 1},
    {"web_id": 11, "position": 0, "product_code": "A", "quantity": 3}
  ],
  "shop_lines": [
    {"shop_id": 10, "position": 0, "product_code": "B", "quantity": 1},
    {"shop_id": 10, "position": 1, "product_code": "A", "quantity": 4}
  ]
}
