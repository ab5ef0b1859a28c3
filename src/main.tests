// These tests run the real main on a simulated machine.
import server/scenarios { becomes_true, run_command, start_command }

fn with_program(scene: fn()) { scenarios.run(main, autostart: false, scene) }

test "answers each line before it reads the next, and stops at goodbye" with scenarios {
  with_program(() => {
    process = start_command("")
    expect becomes_true(1s, () => process.stdout().contains("sagebrush"))
    process.type_text("My horse is as tall as three barns.\n")
    expect becomes_true(
      1s,
      () => process.stdout().contains("#1 You say your horse is as tall as 3 barns.\n"),
    )
    process.type_text("bye\n")
    expect process.wait_for_exit(1s) == 0
  })
}

test "the end of the input is a goodbye too, even in a dispute" with scenarios {
  with_program(() => {
    result = run_command("", input: "I weigh 1 ton\r\nI weigh 2 tons")
    expect result.exit_code == 0 and result.stderr == ""
    expect result.stdout.contains("Which part")
      and result.stdout.ends_with("the jackalope is gone.\n\n")
  })
}

test "a wrong option exits with 2" with scenarios {
  with_program(() => {
    result = run_command("--gallop")
    expect result.exit_code == 2 and result.stdout == "" and result.stderr.contains("gallop")
  })
}

test "prints a whole night, and answers nothing after goodbye" with scenarios {
  with_program(() => {
    result = run_command("--seed 1", input: """
        help

        why
        3
        forget 9
        A mile is as tall as three barns.
        I run three barns in a sneeze.
        bye
        My horse is 9 feet tall.
        """)

    expect result.exit_code == 0
    expect result.stdout
      == """
            Dusk on the range. Something with long ears and antlers is listening from the
            sagebrush, and it never forgets a figure. Tell it a tall one, such as:
              My horse is as tall as three barns.
            Say "help" for more, or "bye" to ride on.

            Boast of height, weight, speed or time, one boast to a line:
              My dog is twice as tall as my horse.     A barn is 40 feet tall.
              He weighs as much as a dozen cows.       My hat weighs 2 1/2 tons.
              I run ten times faster than a train.     My cat climbs 3 barns a minute.
              My nap lasts as long as three winters.   A sneeze takes half a second.
              My horse is taller than a mountain.      My mule weighs at least a ton.
            Or ask what I've worked out:
              How tall is my dog?   How much does he weigh in cows?   How long is my nap?
              Is my dog taller than my cat?   Does my mule weigh over 3 tons?
            "Why" gets you my reasons, and "tale" every boast that stands.
            "Forget 3" takes back boast #3, yours or mine. "Bye" ends the night.

            Why what? Boast or ask first.

            Nothing's in dispute. To take a boast back, say "forget" and its number.

            No boast #9 stands. Say "tale" to hear the ones that do.

            Even out here a yardstick won't stretch. Boast about something else.

            Give me that by the clock, like "runs three barns in a minute".

            Two antlers dip into the sage, and the jackalope is gone.
          """
        + "\n\n"
  })
}

const readme: [u8] = embed "../README.md"

test "the game in README.md runs as it's shown" with scenarios {
  page = (readme.utf8() else panic("it's text")).lines()
  first = page.find_where(line => line.contains("Dusk on the range")) else panic("it has a start")
  last = page.find_where(line => line.ends_with("jackalope is gone.")) else panic("it has an end")
  var typed = "", printed = ""
  for line in page[first..=last].map(line => line.trim_prefix("    ")) {
    if line.is_empty() or line.starts_with(" ") {
      printed += "{line}\n"
    } else {
      typed += "{line}\n"
    }
  }

  with_program(() => {
    expect run_command("--seed 1", input: typed).stdout == "{printed}\n"
  })
}
