// Runs the real main on a simulated machine. These tests are of what the commands have in common,
// and each command's own are in commands/.
import server/scenarios { CommandResult, run_command, start_command, write_file }
import ./examples { shop_model, shop_objects, shop_sql, staff_model, staff_objects }

// Runs the scene on a machine that has the tool, shop.model and shop.json.
pub fn with_tool(scene: fn()) {
  scenarios.run(
    main,
    autostart: false,
    files: [("shop.model", shop_model), ("shop.json", shop_objects)],
    scene,
  )
}

pub fn failed(exit_code: u8, message: Str) -> CommandResult {
  CommandResult { exit_code, stderr: "tablemap: {message}\n" }
}

test "a mistake in a model has its line and column" with scenarios {
  with_tool(() => {
    write_file("bad", "entity A \{\n  key id: number\n}")
    expect run_command("tables bad") == failed(1, "bad:2:11: there's no type `number`")
    expect run_command("tables gone") == failed(2, "gone: no such file or folder")
  })
}

test "a model means the same, however its lines end" with scenarios {
  line_end = each("\n", "\r\n", "\r")
  with_tool(() => {
    write_file("m", shop_model.replace("\n", line_end))
    expect run_command("tables m") == CommandResult { stdout: shop_sql }

    write_file("bad", "entity A \{ // A comment.{line_end}  key id: number\n}")
    expect run_command("tables bad") == failed(1, "bad:2:11: there's no type `number`")
  })
}

test "an object is refused if its inverse field needs somebody, and has nobody" with scenarios {
  with_tool(() => {
    write_file("m", staff_model)
    rows = `
      {
        "employee": [
          {"id": 1, "subtype": "Manager", "boss_id": 1},
          {"id": 2, "subtype": "Employee", "boss_id": 1},
          {"id": 3, "subtype": "Employee", "boss_id": 2}
        ],
        "team": [
          {"name": "blue", "inverse": false, "of": null},
          {"name": "red", "inverse": true, "of": 4}
        ],
        "team_members": [
          {"team_name": "red", "position": 0, "employee_id": 2},
          {"team_name": "red", "position": 1, "employee_id": 1}
        ]
      }
      `
    refusal = failed(1, "standard input: Employee 3: squad: no Team refers to it by members")
    expect run_command("rebuild m -", input: rows) == refusal

    objects = staff_objects.replace("[3]", "[]")
    expect run_command("split m -", input: objects) == refusal
    expect run_command("check m -", input: objects) == refusal
  })
}

test "a reader that goes away ends the tool with 141" with scenarios {
  with_tool(() => {
    process = start_command("tables shop.model")
    process.close_output()
    expect process.wait_for_exit(1m) == 141
  })
}
