// Tests the command itself, by running the real main on a simulated machine. The tests in
// end_to_end/ run it in the same way, to see what it makes of a drawing.
import server/scenarios { CommandResult, run_command, start_command }
import ./end_to_end/output { results }

const dryer = """
  cake 100 kg, 50% --> [Dry] --> flour 25%
                         v
                    vapour 100%
  """

pub fn with_tool(scene: fn()) {
  scenarios.run(main, autostart: false, files: [("dryer", dryer)], scene)
}

test "a solved sheet has its streams, its steps and its yield" with scenarios {
  with_tool(() => {
    run = run_command("dryer")
    expect run.exit_code == 0 and run.stderr == ""
    expect run_command("", input: dryer) == run and run_command("-", input: dryer) == run
    expect results(run) == """
      Stream  Route         Weight  Water  Dry matter
      cake    into Dry      100 kg    50%      =50 kg
      flour   out of Dry  ~66.7 kg    25%      =50 kg
      vapour  out of Dry  ~33.3 kg   100%       =0 kg

      Step  State   Dry in  Dry out  Water in  Water out
      Dry   solved  =50 kg   =50 kg    =50 kg     =50 kg

      Yield of flour from cake: ~66.7% by weight, 100% by dry matter.

      Every stream is settled, so there's nothing more to weigh.

      = deduced   ~ deduced and rounded   ? unknown
      """
    expect results(run_command("--exact dryer")).contains("flour   out of Dry  =200/3 kg")
  })
}

test "what can't be read is refused, with nothing printed" with scenarios {
  with_tool(() => {
    expect run_command("x")
      == CommandResult { exit_code: 2, stderr: "flowsheet: \"x\": no such file or folder\n" }
    expect run_command("", input: "\na --> [A]") == CommandResult {
      exit_code: 2,
      stderr: "flowsheet: line 2, column 7: no arrow leaves [A]\n",
    }

    scenarios.write_file("latin", [u8(0xe9)])
    expect run_command("latin")
      == CommandResult { exit_code: 2, stderr: "flowsheet: the drawing isn't UTF-8 text\n" }
    expect run_command("--help").stdout.contains("usage")
  })
}

test "a reader that goes away ends the tool with 141" with scenarios {
  with_tool(() => {
    process = start_command("dryer")
    process.close_output()
    expect process.wait_for_exit(1m) == 141
  })
}
