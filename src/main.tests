import server/scenarios { becomes_true, run_command, start_command }

const unfinished = "You put down your shears, and leave the duel unfinished.\n"

fn with_program(scene: fn()) { scenarios.run(main, autostart: false, scene) }

test "each line is answered as it's typed" with scenarios {
  with_program(() => {
    process = start_command("--seed 7")
    expect becomes_true(1s, () => process.stdout().ends_with("Your cut?\n"))
    process.type_text("cut A left 4\n")
    expect becomes_true(1s, () => process.stdout().ends_with("""
      You cut 4 off the left of the 18x9.
      Ama cuts 4 off the top of the 14x9.
      Your cut?

      """))

    process.type_text("quit\n")
    expect process.wait_for_exit(1s) == 0
    expect process.stdout().ends_with(unfinished)
  })
}

test "the end of the input leaves the duel, even after bytes that aren't text" with scenarios {
  with_program(() => {
    run = run_command("", input: [0xff, 0x1b, '\n'])
    expect run.exit_code == 0
    expect run.stdout.ends_with(
      "That isn't a command. Try \"cut A left 3\", or \"help\".\n{unfinished}"
    )
  })
}

test "the options choose the deal, the rival and who starts" with scenarios {
  with_program(() => {
    shown = run_command("--seed 12 --rival journeyman --second").stdout
    expect shown.starts_with("TAILORS SHARING A BOLT: deal 12, against Ama the journeyman\n")
    expect shown.contains("Ama cuts") and not run_command("--seed 12").stdout.contains("Ama cuts")
    expect run_command(each("--rival wizard", "--seed x")).exit_code == 2
  })
}

test "a duel that I leave unfinished doesn't count the moves that I took back" with scenarios {
  with_program(() => {
    run = run_command("--seed 21", input: "cut A left 8\nundo\n{each("", "quit\n")}")
    expect run.stdout.ends_with("You take back your last move.\nYour cut?\n{unfinished}")
  })
}

test "? shows the help while a list is waiting, and nothing is read after quit" with scenarios {
  with_program(() => {
    list = """
      Which will you take? Type its number, or make a different cut.
        1. the 3x3 as the back of the waistcoat
        2. the 3x3 as the crown of the cap

      """
    run = run_command("--seed 1", input: "a t 2\nc r 3\n?\n\nQUIT\n2\nlook\n")
    expect run.exit_code == 0
    expect run.stdout.contains("{list}You and Ama have bought one bolt of cloth")
    expect run.stdout.ends_with("  help, quit\n{list}{unfinished}")
  })
}

test "a seed may be negative" with scenarios {
  with_program(() => {
    run = run_command("--seed -5 --second", input: "a l 4\nundo\nundo\n")
    expect run.exit_code == 0
    expect run.stdout.starts_with("TAILORS SHARING A BOLT: deal -5, against Ama the apprentice\n")
    expect run.stdout.contains("Ama cuts 5 off the right of the 18x9.\n")
    expect run.stdout.contains("Ama cuts 3 off the bottom of the 5x9.\n")
    expect run.stdout.ends_with("Your cut?\nThere's no move to take back.\n{unfinished}")
  })
}

test "a rival that there isn't is refused, with the names of those that there are" with scenarios {
  with_program(() => {
    run = run_command("--rival wizard")
    expect run.exit_code == 2 and run.stdout == ""
    expect run.stderr.contains("apprentice, journeyman, master")
  })
}

const readme: [u8] = embed "../README.md"

test "the example in README.md runs as shown" with scenarios {
  text = readme.utf8() else panic("it isn't text")
  expect text.contains("Run `tmp/main --seed 7`.")
  (_, some(rest)) = text.cut_text("```text\n") else panic("it has no example")
  lines = rest.cut_text("```").0.lines()
  typed = lines.filter_map(line => line.strip_prefix("> ")).join("\n")
  printed = lines.filter(line => not line.starts_with("> ")).join("\n")

  with_program(() => {
    run = run_command("--seed 7", input: "{typed}\n")
    expect run.stdout.cut_text("Your cut?\n").1 == "{printed}\n{unfinished}"
  })
}
