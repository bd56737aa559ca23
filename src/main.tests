// These tests run the real main on a simulated machine.
import server/scenarios { CommandResult, read_file, run_command }

fn with_tool(scene: fn()) {
  scenarios.run(main, autostart: false, files: [("taken", "")], scene)
}

test "it saves a seed's sheets, and lists them" with scenarios {
  set_time_limit(300s)
  with_tool(() => {
    expect run_command("3 --out race")
      == CommandResult { stdout: "3-stairs.svg\n3-walls.svg\n3-wardrobes.svg\n3-answer.svg\n" }
    expect read_file("race/3-walls.svg") is some(svg) and svg.contains(`id="cut"`)
    expect read_file("race/3-stairs.svg") is some(floor) and not floor.contains(`id="cut"`)
  })
}

test "a bad command line exits with 2" with scenarios {
  with_tool(() => {
    expect run_command(each("7", "seven --out race", "-1 --out race", "1 2 --out race")).exit_code
      == 2
  })
}

test "a missing folder is asked for by its option" with scenarios {
  with_tool(() => {
    outcome = run_command("5")
    expect outcome.exit_code == 2 and outcome.stdout == "" and outcome.stderr.contains("--out")
  })
}

test "a folder that can't be made exits with 1" with scenarios {
  with_tool(() => {
    outcome = run_command(each("5 --out taken", "7 --out taken"))
    expect outcome.exit_code == 1 and outcome.stdout == "" and outcome.stderr.contains("taken")
  })
}

test "a match saves each round's two sheets, under titles that name it" with scenarios {
  set_time_limit(600s)
  with_tool(() => {
    listed = """
      23-stairs.svg
      23-walls.svg
      23-round-1-wardrobes.svg
      23-round-1-answer.svg
      23-round-2-wardrobes.svg
      23-round-2-answer.svg
      23-scores.svg

      """
    expect run_command("23 --rounds 2 --out match") == CommandResult {
      stdout: listed,
      stderr: "Finding 2 rounds. This can take over a minute.\n",
    }

    for round in 1..=2 {
      for name in ["wardrobes", "answer"] {
        expect read_file("match/23-round-{round}-{name}.svg") is some(svg)
          and svg.contains("no. 23: round {round} - the {name}</title>")
      }
    }
  })
}

test "a match of one round has nothing to warn of" with scenarios {
  set_time_limit(300s)
  with_tool(() => {
    listed = """
      3-stairs.svg
      3-walls.svg
      3-round-1-wardrobes.svg
      3-round-1-answer.svg
      3-scores.svg

      """
    expect run_command("3 --rounds 1 --out match") == CommandResult { stdout: listed }
  })
}

test "a match that can't start prints its error, and no warning of a long search" with scenarios {
  with_tool(() => {
    (options, exit_code, named) =
      each(("--firm '?!' --out match", 2, "--firm"), ("", 2, "--out"), ("--out taken", 1, "taken"))
    outcome = run_command("3 --rounds 2 {options}")
    expect outcome.exit_code == exit_code and outcome.stdout == ""
    expect outcome.stderr.contains(named) and not outcome.stderr.contains("Finding")
  })
}

test "any number of rounds but 1 to 6 is refused, and nothing is saved" with scenarios {
  with_tool(() => {
    outcome = run_command("5 --rounds {each("0", "7", "two", "-1", "1.5")} --out match")
    expect outcome.exit_code == 2 and outcome.stdout == "" and outcome.stderr.contains("--rounds")
    expect read_file("match/5-stairs.svg") is none
  })
}

test "named firms are saved in the same files" with scenarios {
  set_time_limit(300s)
  with_tool(() => {
    expect run_command(`11 --firm "Ada & Co." --firm "  Bob's   Vans " --out party`)
      == CommandResult { stdout: "11-stairs.svg\n11-walls.svg\n11-wardrobes.svg\n11-answer.svg\n" }
  })
}

test "a bad name, a sixth or a repeat is refused, and nothing is saved" with scenarios {
  with_tool(() => {
    firms = each(
      "--firm One --firm Two --firm Three --firm Four --firm Five --firm Six",
      "--firm 'Ada  Ltd' --firm 'ADA LTD '",
      "--firm 'Café Movers'",
      "--firm 'The Very Best Movers In Town Co'",
      "--firm ''",
      "--firm --",
      "--firm",
    )
    outcome = run_command("5 --out party {firms}")
    expect outcome.exit_code == 2 and outcome.stdout == "" and outcome.stderr.contains("--firm")
    expect read_file("party/5-stairs.svg") is none
  })
}
