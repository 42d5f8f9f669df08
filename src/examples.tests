// The files in examples/, for any test to use.
pub const shop_model: Str = embed "../examples/shop.model"
pub const shop_sql: Str = embed "../examples/shop.sql"
pub const shop_objects: Str = embed "../examples/shop.json"
pub const shop_rows: Str = embed "../examples/shop.rows.json"

pub const orders_model: Str = embed "../examples/orders.model"
pub const orders_objects: Str = embed "../examples/orders.json"
pub const orders_rows: Str = embed "../examples/orders.rows.json"
