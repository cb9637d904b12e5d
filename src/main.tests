// What the tests in end_to_end/ share. They run the real main on a simulated machine.
import server/scenarios { CommandResult, run_command }

pub const paced: [u8] = embed "../examples/paced.trace"
const unpaced: [u8] = embed "../examples/unpaced.trace"

// The first request holds up the rest, and slot 2 is never sent.
pub const stalled = """
  unit ms
  schedule start=0 interval=10 count=4
  slot,sent,finished
  0,0,32.5
  1,32.5,34
  3,34,36

  """

// The machine starts with the files `paced` and `unpaced`.
pub fn with_tool(scene: fn()) {
  scenarios.run(main, autostart: false, files: [("paced", paced), ("unpaced", unpaced)], scene)
}

pub fn printed(stdout: Str) -> CommandResult { CommandResult { exit_code: 0, stdout } }

pub fn refusal(exit_code: u8, message: Str) -> CommandResult {
  CommandResult { exit_code, stderr: "latency-corrector: {message}\n" }
}

pub fn expect_option_refused(arguments: Str, option: Str) {
  result = run_command(arguments)
  expect result.exit_code == 2 and result.stdout == ""
  expect result.stderr.lines()[0].contains(option)
}

// The header has 32 bytes and each request has 16, so every read stops at the end of a line, and
// what came before a failure looks like a whole trace.
pub fn long_trace(requests: Size) -> Text {
  "unit ns\nsent,finished\n# padding\n" + "1000000,2000000\n".repeat(requests)
}
