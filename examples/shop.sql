-- Each Party.
CREATE TABLE "party" (
  "id" BIGINT NOT NULL,  -- Party.id
  "subtype" TEXT NOT NULL,  -- the object's type
  "name" TEXT NOT NULL,  -- Party.name
  "has_address" BOOLEAN NOT NULL,  -- whether Party.address is there
  "address_street" TEXT,  -- Party.address.street
  "address_city" TEXT,  -- Party.address.city
  CONSTRAINT "party_pkey" PRIMARY KEY ("id"),
  CONSTRAINT "party_subtype_key" UNIQUE ("id", "subtype"),
  CHECK ("subtype" IN ('Person', 'Company')),
  CHECK ("address_street" IS NULL OR "has_address" IS TRUE),
  CHECK ("address_city" IS NULL OR "has_address" IS TRUE)
);

-- What Person adds to its parent.
CREATE TABLE "person" (
  "id" BIGINT NOT NULL,  -- Person.id
  "subtype" TEXT NOT NULL,  -- the object's type
  "born" DATE,  -- Person.born
  "employer_id" BIGINT,  -- Person.employer
  CONSTRAINT "person_pkey" PRIMARY KEY ("id"),
  CHECK ("subtype" IN ('Person')),
  FOREIGN KEY ("id", "subtype") REFERENCES "party" ("id", "subtype") ON DELETE CASCADE
);

-- What Company adds to its parent.
CREATE TABLE "company" (
  "id" BIGINT NOT NULL,  -- Company.id
  "subtype" TEXT NOT NULL,  -- the object's type
  "contact_id" BIGINT NOT NULL,  -- Company.contact
  CONSTRAINT "company_pkey" PRIMARY KEY ("id"),
  CHECK ("subtype" IN ('Company')),
  FOREIGN KEY ("id", "subtype") REFERENCES "party" ("id", "subtype") ON DELETE CASCADE
);

-- Each Product, whatever its subtype.
CREATE TABLE "product" (
  "code" TEXT NOT NULL,  -- Product.code
  "subtype" TEXT NOT NULL,  -- the object's type
  "price" NUMERIC(8, 2) NOT NULL,  -- Product.price
  "book_code" TEXT,  -- Voucher.book
  "book_code_subtype" TEXT,  -- the type of Voucher.book
  CONSTRAINT "product_pkey" PRIMARY KEY ("code"),
  CONSTRAINT "product_subtype_key" UNIQUE ("code", "subtype"),
  CHECK ("subtype" IN ('Book', 'Voucher')),
  CHECK ("book_code" IS NULL OR "subtype" IN ('Voucher')),
  CHECK (("book_code_subtype" IS NOT NULL) = ("book_code" IS NOT NULL)),
  CHECK ("book_code_subtype" IN ('Book')),
  FOREIGN KEY ("book_code", "book_code_subtype") REFERENCES "product" ("code", "subtype") DEFERRABLE INITIALLY DEFERRED
);

-- The key of each Payment, whichever table has the rest.
CREATE TABLE "payment_keys" (
  "id" BIGINT NOT NULL,  -- Payment.id
  "subtype" TEXT NOT NULL,  -- the object's type
  CONSTRAINT "payment_keys_pkey" PRIMARY KEY ("id"),
  CONSTRAINT "payment_keys_subtype_key" UNIQUE ("id", "subtype"),
  CHECK ("subtype" IN ('Cash', 'Transfer'))
);

-- Each object whose type is exactly Cash.
CREATE TABLE "cash" (
  "id" BIGINT NOT NULL,  -- Cash.id
  "subtype" TEXT NOT NULL,  -- the object's type
  "amount" NUMERIC(8, 2) NOT NULL,  -- Payment.amount
  CONSTRAINT "cash_pkey" PRIMARY KEY ("id"),
  CHECK ("subtype" IN ('Cash')),
  FOREIGN KEY ("id", "subtype") REFERENCES "payment_keys" ("id", "subtype") ON DELETE CASCADE
);

-- Each object whose type is exactly Transfer.
CREATE TABLE "transfer" (
  "id" BIGINT NOT NULL,  -- Transfer.id
  "subtype" TEXT NOT NULL,  -- the object's type
  "amount" NUMERIC(8, 2) NOT NULL,  -- Payment.amount
  "is_cleared" BOOLEAN NOT NULL,  -- Transfer.is_cleared
  CONSTRAINT "transfer_pkey" PRIMARY KEY ("id"),
  CHECK ("subtype" IN ('Transfer')),
  FOREIGN KEY ("id", "subtype") REFERENCES "payment_keys" ("id", "subtype") ON DELETE CASCADE
);

-- Each Order.
CREATE TABLE "order" (
  "number" BIGINT NOT NULL,  -- Order.number
  "buyer_id" BIGINT NOT NULL,  -- Order.buyer
  "payment_id" BIGINT,  -- Order.payment
  CONSTRAINT "order_pkey" PRIMARY KEY ("number"),
  CONSTRAINT "order_payment_id_key" UNIQUE ("payment_id"),
  FOREIGN KEY ("buyer_id") REFERENCES "party" ("id"),
  FOREIGN KEY ("payment_id") REFERENCES "payment_keys" ("id")
);

-- Each item of Product.tags.
CREATE TABLE "product_tags" (
  "product_code" TEXT NOT NULL,  -- its owner
  "value" TEXT NOT NULL,  -- Product.tags[]
  CONSTRAINT "product_tags_pkey" PRIMARY KEY ("product_code", "value"),
  FOREIGN KEY ("product_code") REFERENCES "product" ("code") ON DELETE CASCADE
);

-- Each item of Book.authors.
CREATE TABLE "product_authors" (
  "product_code" TEXT NOT NULL,  -- its owner
  "position" BIGINT NOT NULL,  -- its place in the list, from 0
  "person_id" BIGINT NOT NULL,  -- Book.authors[]
  CONSTRAINT "product_authors_pkey" PRIMARY KEY ("product_code", "position"),
  CHECK ("position" >= 0),
  FOREIGN KEY ("product_code") REFERENCES "product" ("code") ON DELETE CASCADE,
  FOREIGN KEY ("person_id") REFERENCES "person" ("id")
);

-- Each item of Order.lines.
CREATE TABLE "order_lines" (
  "order_number" BIGINT NOT NULL,  -- its owner
  "position" BIGINT NOT NULL,  -- its place in the list, from 0
  "product_code" TEXT NOT NULL,  -- Order.lines[].product
  "quantity" BIGINT NOT NULL,  -- Order.lines[].quantity
  CONSTRAINT "order_lines_pkey" PRIMARY KEY ("order_number", "position"),
  CHECK ("position" >= 0),
  FOREIGN KEY ("order_number") REFERENCES "order" ("number") ON DELETE CASCADE,
  FOREIGN KEY ("product_code") REFERENCES "product" ("code")
);

-- These tables refer to each other, so their keys are added last.
ALTER TABLE "person" ADD FOREIGN KEY ("employer_id") REFERENCES "company" ("id") DEFERRABLE INITIALLY DEFERRED;
ALTER TABLE "company" ADD FOREIGN KEY ("contact_id") REFERENCES "person" ("id") DEFERRABLE INITIALLY DEFERRED;
