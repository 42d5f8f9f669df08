// Tests `tablemap tables`, on a simulated machine.
import server/scenarios { CommandResult, run_command, write_file }
import /src/examples { orders_model, shop_sql }
import /src/main { failed, with_tool }

test "tables prints the example's SQL" with scenarios {
  with_tool(() => {
    expect run_command("tables shop.model") == CommandResult { stdout: shop_sql }
  })
}

test "tables ends with the indexes that the inverse fields need" with scenarios {
  with_tool(() => {
    write_file("m", orders_model + `entity ShopCustomerIdIdx { key id: int }`)
    stdout = `
      -- Each Customer.
      CREATE TABLE "customer" (
        "id" BIGINT NOT NULL,  -- Customer.id
        "name" TEXT NOT NULL,  -- Customer.name
        CONSTRAINT "customer_pkey" PRIMARY KEY ("id")
      );

      -- Each Product.
      CREATE TABLE "product" (
        "code" TEXT NOT NULL,  -- Product.code
        CONSTRAINT "product_pkey" PRIMARY KEY ("code")
      );

      -- Each Card.
      CREATE TABLE "card" (
        "id" BIGINT NOT NULL,  -- Card.id
        "holder_id" BIGINT NOT NULL,  -- Card.holder
        CONSTRAINT "card_pkey" PRIMARY KEY ("id"),
        CONSTRAINT "card_holder_id_key" UNIQUE ("holder_id"),
        FOREIGN KEY ("holder_id") REFERENCES "customer" ("id")
      );

      -- The key of each Order, whichever table has the rest.
      CREATE TABLE "order_keys" (
        "id" BIGINT NOT NULL,  -- Order.id
        "subtype" TEXT NOT NULL,  -- the object's type
        CONSTRAINT "order_keys_pkey" PRIMARY KEY ("id"),
        CONSTRAINT "order_keys_subtype_key" UNIQUE ("id", "subtype"),
        CHECK ("subtype" IN ('Web', 'Shop'))
      );

      -- Each object whose type is exactly Web.
      CREATE TABLE "web" (
        "id" BIGINT NOT NULL,  -- Web.id
        "subtype" TEXT NOT NULL,  -- the object's type
        "customer_id" BIGINT NOT NULL,  -- Order.customer
        CONSTRAINT "web_pkey" PRIMARY KEY ("id"),
        CHECK ("subtype" IN ('Web')),
        FOREIGN KEY ("id", "subtype") REFERENCES "order_keys" ("id", "subtype") ON DELETE CASCADE,
        FOREIGN KEY ("customer_id") REFERENCES "customer" ("id")
      );

      -- Each object whose type is exactly Shop.
      CREATE TABLE "shop" (
        "id" BIGINT NOT NULL,  -- Shop.id
        "subtype" TEXT NOT NULL,  -- the object's type
        "customer_id" BIGINT NOT NULL,  -- Order.customer
        CONSTRAINT "shop_pkey" PRIMARY KEY ("id"),
        CHECK ("subtype" IN ('Shop')),
        FOREIGN KEY ("id", "subtype") REFERENCES "order_keys" ("id", "subtype") ON DELETE CASCADE,
        FOREIGN KEY ("customer_id") REFERENCES "customer" ("id")
      );

      -- Each ShopCustomerIdIdx.
      CREATE TABLE "shop_customer_id_idx" (
        "id" BIGINT NOT NULL,  -- ShopCustomerIdIdx.id
        CONSTRAINT "shop_customer_id_idx_pkey" PRIMARY KEY ("id")
      );

      -- Each item of Order.lines.
      CREATE TABLE "web_lines" (
        "web_id" BIGINT NOT NULL,  -- its owner
        "position" BIGINT NOT NULL,  -- its place in the list, from 0
        "product_code" TEXT NOT NULL,  -- Order.lines[].product
        "quantity" BIGINT NOT NULL,  -- Order.lines[].quantity
        CONSTRAINT "web_lines_pkey" PRIMARY KEY ("web_id", "position"),
        CHECK ("position" >= 0),
        FOREIGN KEY ("web_id") REFERENCES "web" ("id") ON DELETE CASCADE,
        FOREIGN KEY ("product_code") REFERENCES "product" ("code")
      );

      -- Each item of Order.lines.
      CREATE TABLE "shop_lines" (
        "shop_id" BIGINT NOT NULL,  -- its owner
        "position" BIGINT NOT NULL,  -- its place in the list, from 0
        "product_code" TEXT NOT NULL,  -- Order.lines[].product
        "quantity" BIGINT NOT NULL,  -- Order.lines[].quantity
        CONSTRAINT "shop_lines_pkey" PRIMARY KEY ("shop_id", "position"),
        CHECK ("position" >= 0),
        FOREIGN KEY ("shop_id") REFERENCES "shop" ("id") ON DELETE CASCADE,
        FOREIGN KEY ("product_code") REFERENCES "product" ("code")
      );

      -- These indexes serve the inverse fields.
      CREATE INDEX "web_customer_id_idx" ON "web" ("customer_id");
      CREATE INDEX "shop_customer_id_idx_2" ON "shop" ("customer_id");
      CREATE INDEX "web_lines_product_code_idx" ON "web_lines" ("product_code");

      `
    expect run_command("tables m") == CommandResult { stdout }
  })
}

test "an inverse that doesn't fit its path is refused where it's declared" with scenarios {
  with_tool(() => {
    write_file(
      "m",
      `
        entity Customer {
          key id: int
          latest: Order? inverse of customer
        }
        entity Order { key id: int, customer: Customer }
        `,
    )
    expect run_command("tables m")
      == failed(1, "m:3:3: latest: `customer` isn't unique, so its inverse has to be a set")

    write_file(
      "m",
      `
        entity Party {
          key id: int
          purchases: set<Order> inverse of buyer
        }
        entity Person extends Party {}
        entity Order { key id: int, buyer: Person }
        `,
    )
    expect run_command("tables m")
      == failed(1, "m:3:3: purchases: `buyer` isn't a reference to Party or a supertype of it")
  })
}

test "a list that's without a flag is refused where it's declared" with scenarios {
  with_tool(() => {
    model = `
      value Money { amount: decimal(8, 2), currency: text, note: text? }
      entity Order { key id: int, refunds: list<Money>? without flag }
      `
    write_file("m", model)
    expect run_command("tables m")
      == failed(1, "m:2:29: refunds: only an optional embedded value can be `without flag`")
  })
}
