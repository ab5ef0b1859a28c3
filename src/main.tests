// These tests run the real main on a simulated machine.
import server/scenarios { becomes_true, run_command, start_command }

fn with_program(scene: fn()) { scenarios.run(main, autostart: false, scene) }

test "answers each line before it reads the next, and stops at goodbye" with scenarios {
  with_program(() => {
    process = start_command("")
    expect becomes_true(1s, () => process.stdout().contains("sagebrush"))
    process.type_text("My horse is as tall as three barns.\n")
    expect becomes_true(
      1s,
      () => process.stdout().contains("#1 You say your horse is as tall as 3 barns.\n"),
    )
    process.type_text("bye\n")
    expect process.wait_for_exit(1s) == 0
  })
}

test "the end of the input is a goodbye too, even in a dispute" with scenarios {
  with_program(() => {
    result = run_command("", input: "I weigh 1 ton\r\nI weigh 2 tons")
    expect result.exit_code == 0 and result.stderr == ""
    expect result.stdout.contains("Which part")
      and result.stdout.ends_with("the jackalope is gone.\n\n")
  })
}

test "a wrong option exits with 2" with scenarios {
  with_program(() => { expect run_command("--gallop").exit_code == 2 })
}
