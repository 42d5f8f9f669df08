{
  "party": [
    {"id": 1, "subtype": "Person", "name": "Ada", "has_address": true, "address_street": "12 Mill Lane", "address_city": "Leeds"},
    {"id": 2, "subtype": "Person", "name": "Brian", "has_address": true, "address_street": null, "address_city": null},
    {"id": 3, "subtype": "Company", "name": "O'Neil & Co", "has_address": false, "address_street": null, "address_city": null}
  ],
  "person": [
    {"id": 1, "subtype": "Person", "born": "1985-12-10", "employer_id": 3},
    {"id": 2, "subtype": "Person", "born": null, "employer_id": null}
  ],
  "company": [
    {"id": 3, "subtype": "Company", "contact_id": 1}
  ],
  "product": [
    {"code": "B-1", "subtype": "Book", "price": 24.50, "book_code": null, "book_code_subtype": null},
    {"code": "V-1", "subtype": "Voucher", "price": 10.00, "book_code": "B-1", "book_code_subtype": "Book"}
  ],
  "payment_keys": [
    {"id": 1, "subtype": "Cash"},
    {"id": 2, "subtype": "Transfer"}
  ],
  "cash": [
    {"id": 1, "subtype": "Cash", "amount": 10.00}
  ],
  "transfer": [
    {"id": 2, "subtype": "Transfer", "amount": 83.50, "is_cleared": true}
  ],
  "order": [
    {"number": 100, "buyer_id": 3, "payment_id": 2},
    {"number": 101, "buyer_id": 2, "payment_id": null}
  ],
  "product_tags": [
    {"product_code": "B-1", "value": "design"},
    {"product_code": "B-1", "value": "sql"}
  ],
  "product_authors": [
    {"product_code": "B-1", "position": 0, "person_id": 2},
    {"product_code": "B-1", "position": 1, "person_id": 1}
  ],
  "order_lines": [
    {"order_number": 100, "position": 0, "product_code": "V-1", "quantity": 1},
    {"order_number": 100, "position": 1, "product_code": "B-1", "quantity": 3}
  ]
}
