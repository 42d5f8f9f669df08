// These tests run the real main on a simulated machine.
import server/scenarios { CommandResult, run_command, start_command, write_file }

const shop_model: [u8] = embed "../examples/shop.model"
const shop_sql: Str = embed "../examples/shop.sql"

fn with_tool(scene: fn()) {
  scenarios.run(main, autostart: false, files: [("shop.model", shop_model)], scene)
}

fn failed(exit_code: u8, message: Str) -> CommandResult {
  CommandResult { exit_code, stderr: "tablemap: {message}\n" }
}

test "tables prints the example's SQL" with scenarios {
  with_tool(() => {
    expect run_command("tables shop.model") == CommandResult { stdout: shop_sql }
  })
}

test "a mistake in a model has its line and column" with scenarios {
  with_tool(() => {
    write_file("bad", "entity A \{\n  key id: number\n}")
    expect run_command("tables bad") == failed(1, "bad:2:11: there's no type `number`")
    expect run_command("tables gone") == failed(2, "gone: no such file or folder")
  })
}

test "a reader that goes away ends the tool with 141" with scenarios {
  with_tool(() => {
    process = start_command("tables shop.model")
    process.close_output()
    expect process.wait_for_exit(1m) == 141
  })
}
