// These tests run the real main on a simulated machine.
import server/scenarios { CommandResult, run_command }

fn with_tool(scene: fn()) { scenarios.run(main, autostart: false, scene) }

fn refused(message: Str) -> CommandResult {
  CommandResult { exit_code: 2, stderr: "orderbook: {message}\n" }
}

test "plan prints the sizes" with scenarios {
  with_tool(() => {
    expect run_command("plan --copies 2").stdout == """
      operation  reads  writes   needs  must see
      add            0       2  2 of 5  nothing
      cancel         4       2  4 of 5  add, close
      close          4       3  4 of 5  add, cancel, close
      cut            3       3  3 of 5  close, cut

      """
  })
}

test "options that make no sense are refused" with scenarios {
  with_tool(() => {
    expect run_command("plan --rank add,add") == refused("--rank names an operation twice")
    expect run_command("plan --rank sew")
      == refused("--rank takes add, cancel, close and cut, with commas between them")
    expect run_command("plan --copies 6") == refused("--copies is more than the number of shops")
    expect run_command("plan --shops 0").exit_code == 2
  })
}
