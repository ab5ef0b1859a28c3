// These tests run the real main on a simulated machine.
import server/scenarios { run_command }

test "sets the scene" with scenarios {
  scenarios.run(main, autostart: false, () => {
    expect run_command("").stdout.contains("sagebrush")
  })
}
