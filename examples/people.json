[{"$type": "Person", "id": 1, "address": {"city": "York"}, "phones": ["555-2", "555-1"]},
 {"$type": "Person", "id": 2, "address": {}, "phones": []},
 {"$type": "Person", "id": 3, "phones": []}]
