// These tests run the real main on a simulated machine.
import server/scenarios { run_command }

fn with_tool(scene: fn()) { scenarios.run(main, autostart: false, scene) }

test "the seed that's printed deals the same ring again" with scenarios {
  with_tool(() => {
    first = run_command("")
    seed = first.stdout.lines()[0].trim_prefix("Over and Under the Maypole (seed ").trim_suffix(")")
    expect first.exit_code == 0
    expect run_command("--seed {seed}") == first
  })
}
