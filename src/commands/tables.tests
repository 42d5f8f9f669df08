// Tests `tablemap tables`, on a simulated machine.
import server/scenarios { CommandResult, run_command, write_file }
import /src/examples { orders_model, shop_sql, van_model }
import /src/main { failed, with_tool }

test "tables prints the example's SQL" with scenarios {
  with_tool(() => {
    expect run_command("tables shop.model") == CommandResult { stdout: shop_sql }
  })
}

test "a key waits for the commit on a cycle of tables or a circle of families" with scenarios {
  with_tool(() => {
    model = `
      entity Team { key id: int, members: list<Player> }
      entity Player { key id: int, team: Team }
      entity Fan { key id: int, team: Team?, seat: Seat? }
      entity Seat { key id: int, holder: Fan }
      `
    write_file("m", model)
    stdout = `
      -- Each Team.
      CREATE TABLE "team" (
        "id" BIGINT NOT NULL,  -- Team.id
        CONSTRAINT "team_pkey" PRIMARY KEY ("id")
      );

      -- Each Player.
      CREATE TABLE "player" (
        "id" BIGINT NOT NULL,  -- Player.id
        "team_id" BIGINT NOT NULL,  -- Player.team
        CONSTRAINT "player_pkey" PRIMARY KEY ("id"),
        FOREIGN KEY ("team_id") REFERENCES "team" ("id") DEFERRABLE INITIALLY DEFERRED
      );

      -- Each Fan.
      CREATE TABLE "fan" (
        "id" BIGINT NOT NULL,  -- Fan.id
        "team_id" BIGINT,  -- Fan.team
        "seat_id" BIGINT,  -- Fan.seat
        CONSTRAINT "fan_pkey" PRIMARY KEY ("id"),
        FOREIGN KEY ("team_id") REFERENCES "team" ("id")
      );

      -- Each Seat.
      CREATE TABLE "seat" (
        "id" BIGINT NOT NULL,  -- Seat.id
        "holder_id" BIGINT NOT NULL,  -- Seat.holder
        CONSTRAINT "seat_pkey" PRIMARY KEY ("id")
      );

      -- Each item of Team.members.
      CREATE TABLE "team_members" (
        "team_id" BIGINT NOT NULL,  -- its owner
        "position" BIGINT NOT NULL,  -- its place in the list, from 0
        "player_id" BIGINT NOT NULL,  -- Team.members[]
        CONSTRAINT "team_members_pkey" PRIMARY KEY ("team_id", "position"),
        CHECK ("position" >= 0),
        FOREIGN KEY ("team_id") REFERENCES "team" ("id") ON DELETE CASCADE,
        FOREIGN KEY ("player_id") REFERENCES "player" ("id") DEFERRABLE INITIALLY DEFERRED
      );

      -- These tables refer to each other, so their keys are added last.
      ALTER TABLE "fan" ADD FOREIGN KEY ("seat_id") REFERENCES "seat" ("id") DEFERRABLE INITIALLY DEFERRED;
      ALTER TABLE "seat" ADD FOREIGN KEY ("holder_id") REFERENCES "fan" ("id") DEFERRABLE INITIALLY DEFERRED;

      `
    expect run_command("tables m") == CommandResult { stdout }
  })
}

test "tables checks that a subtype's row has the cells that its values need" with scenarios {
  with_tool(() => {
    write_file("m", van_model)
    stdout = `
      -- Each Vehicle, whatever its subtype.
      CREATE TABLE "vehicle" (
        "id" BIGINT NOT NULL,  -- Vehicle.id
        "subtype" TEXT NOT NULL,  -- the object's type
        "has_job" BOOLEAN,  -- whether Van.job is there
        "job_slot_note" TEXT,  -- Van.job.slot.note
        "job_slot_day" BIGINT,  -- Van.job.slot.day
        "job_fee" BIGINT,  -- Van.job.fee
        "seats" BIGINT,  -- Van.seats
        CONSTRAINT "vehicle_pkey" PRIMARY KEY ("id"),
        CHECK ("subtype" IN ('Vehicle', 'Van')),
        CHECK (("has_job" IS NOT NULL) = ("subtype" IN ('Van'))),
        CHECK (("job_slot_note" IS NULL AND "job_slot_day" IS NULL) OR ("job_slot_day" IS NOT NULL)),
        CHECK ("job_slot_day" IS NULL OR "has_job" IS TRUE),
        CHECK (("job_fee" IS NOT NULL) = ("has_job" IS TRUE)),
        CHECK (("seats" IS NOT NULL) = ("subtype" IN ('Van')))
      );

      `
    expect run_command("tables m") == CommandResult { stdout }
  })
}

test "tables ends with the indexes that the inverse fields need" with scenarios {
  with_tool(() => {
    write_file("m", orders_model + `entity ShopCustomerIdIdx { key id: int }`)
    stdout = `
      -- Each Customer.
      CREATE TABLE "customer" (
        "id" BIGINT NOT NULL,  -- Customer.id
        "name" TEXT NOT NULL,  -- Customer.name
        CONSTRAINT "customer_pkey" PRIMARY KEY ("id")
      );

      -- Each Product.
      CREATE TABLE "product" (
        "code" TEXT NOT NULL,  -- Product.code
        CONSTRAINT "product_pkey" PRIMARY KEY ("code")
      );

      -- Each Card.
      CREATE TABLE "card" (
        "id" BIGINT NOT NULL,  -- Card.id
        "holder_id" BIGINT NOT NULL,  -- Card.holder
        CONSTRAINT "card_pkey" PRIMARY KEY ("id"),
        CONSTRAINT "card_holder_id_key" UNIQUE ("holder_id"),
        FOREIGN KEY ("holder_id") REFERENCES "customer" ("id")
      );

      -- The key of each Order, whichever table has the rest.
      CREATE TABLE "order_keys" (
        "id" BIGINT NOT NULL,  -- Order.id
        "subtype" TEXT NOT NULL,  -- the object's type
        CONSTRAINT "order_keys_pkey" PRIMARY KEY ("id"),
        CONSTRAINT "order_keys_subtype_key" UNIQUE ("id", "subtype"),
        CHECK ("subtype" IN ('Web', 'Shop'))
      );

      -- Each object whose type is exactly Web.
      CREATE TABLE "web" (
        "id" BIGINT NOT NULL,  -- Web.id
        "subtype" TEXT NOT NULL,  -- the object's type
        "customer_id" BIGINT NOT NULL,  -- Order.customer
        CONSTRAINT "web_pkey" PRIMARY KEY ("id"),
        CHECK ("subtype" IN ('Web')),
        FOREIGN KEY ("id", "subtype") REFERENCES "order_keys" ("id", "subtype") ON DELETE CASCADE,
        FOREIGN KEY ("customer_id") REFERENCES "customer" ("id")
      );

      -- Each object whose type is exactly Shop.
      CREATE TABLE "shop" (
        "id" BIGINT NOT NULL,  -- Shop.id
        "subtype" TEXT NOT NULL,  -- the object's type
        "customer_id" BIGINT NOT NULL,  -- Order.customer
        CONSTRAINT "shop_pkey" PRIMARY KEY ("id"),
        CHECK ("subtype" IN ('Shop')),
        FOREIGN KEY ("id", "subtype") REFERENCES "order_keys" ("id", "subtype") ON DELETE CASCADE,
        FOREIGN KEY ("customer_id") REFERENCES "customer" ("id")
      );

      -- Each ShopCustomerIdIdx.
      CREATE TABLE "shop_customer_id_idx" (
        "id" BIGINT NOT NULL,  -- ShopCustomerIdIdx.id
        CONSTRAINT "shop_customer_id_idx_pkey" PRIMARY KEY ("id")
      );

      -- Each item of Order.lines.
      CREATE TABLE "web_lines" (
        "web_id" BIGINT NOT NULL,  -- its owner
        "position" BIGINT NOT NULL,  -- its place in the list, from 0
        "product_code" TEXT NOT NULL,  -- Order.lines[].product
        "quantity" BIGINT NOT NULL,  -- Order.lines[].quantity
        CONSTRAINT "web_lines_pkey" PRIMARY KEY ("web_id", "position"),
        CHECK ("position" >= 0),
        FOREIGN KEY ("web_id") REFERENCES "web" ("id") ON DELETE CASCADE,
        FOREIGN KEY ("product_code") REFERENCES "product" ("code")
      );

      -- Each item of Order.lines.
      CREATE TABLE "shop_lines" (
        "shop_id" BIGINT NOT NULL,  -- its owner
        "position" BIGINT NOT NULL,  -- its place in the list, from 0
        "product_code" TEXT NOT NULL,  -- Order.lines[].product
        "quantity" BIGINT NOT NULL,  -- Order.lines[].quantity
        CONSTRAINT "shop_lines_pkey" PRIMARY KEY ("shop_id", "position"),
        CHECK ("position" >= 0),
        FOREIGN KEY ("shop_id") REFERENCES "shop" ("id") ON DELETE CASCADE,
        FOREIGN KEY ("product_code") REFERENCES "product" ("code")
      );

      -- These indexes serve the inverse fields.
      CREATE INDEX "web_customer_id_idx" ON "web" ("customer_id");
      CREATE INDEX "shop_customer_id_idx_2" ON "shop" ("customer_id");
      CREATE INDEX "web_lines_product_code_idx" ON "web_lines" ("product_code");

      `
    expect run_command("tables m") == CommandResult { stdout }
  })
}

test "an inverse that doesn't fit its path is refused where it's declared" with scenarios {
  with_tool(() => {
    write_file(
      "m",
      `
        entity Customer {
          key id: int
          latest: Order? inverse of customer
        }
        entity Order { key id: int, customer: Customer }
        `,
    )
    expect run_command("tables m")
      == failed(1, "m:3:3: latest: `customer` isn't unique, so its inverse has to be a set")

    write_file(
      "m",
      `
        entity Party {
          key id: int
          purchases: set<Order> inverse of buyer
        }
        entity Person extends Party {}
        entity Order { key id: int, buyer: Person }
        `,
    )
    expect run_command("tables m")
      == failed(1, "m:3:3: purchases: `buyer` isn't a reference to Party or a supertype of it")
  })
}

test "a list that's without a flag is refused where it's declared" with scenarios {
  with_tool(() => {
    model = `
      value Money { amount: decimal(8, 2), currency: text, note: text? }
      entity Order { key id: int, refunds: list<Money>? without flag }
      `
    write_file("m", model)
    expect run_command("tables m")
      == failed(1, "m:2:29: refunds: only an optional embedded value can be `without flag`")
  })
}
