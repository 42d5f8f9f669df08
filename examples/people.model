value Address { city: text? }
entity Person { key id: int, address: Address?, phones: list<text> }
