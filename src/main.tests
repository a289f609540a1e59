import server/scenarios { becomes_true, run_command, start_command }

fn output_of(input: Str) -> Text {
  outcome = run_command("--seed 1", input: input)
  expect (outcome.exit_code, outcome.stderr) == (0, "")
  outcome.stdout
}

test "twelve turns end in final fortunes, and a seed repeats" with scenarios {
  scenarios.run(main, autostart: false, () => {
    whole_game = output_of("end\n".repeat(12))
    expect whole_game.contains("=== Final fortunes ===")
    expect output_of("end\n".repeat(13)) == whole_game
    expect output_of("end\n".repeat(11)).contains("You swim for shore in tide 12.")
  })
}

test "the seed isn't printed until the last line" with scenarios {
  scenarios.run(main, autostart: false, () => {
    output = run_command("--seed 987654321", input: "rules\n" + "end\n".repeat(12)).stdout
    expect output.count("987654321") == 1
    expect output.ends_with("use --seed 987654321.\n")
  })
}

test "a refusal stops neither the line nor the game, and a mistyped line does nothing"
    with scenarios {
  scenarios.run(main, autostart: false, () => {
    expect output_of("buy D2 5 Z9 5\nbuy A1 5 D2 31 D2 6\nbuild D2 50 D2 70\n").contains("""
      There's no such lot. Use a name from the map, such as D2.
      A1 is still underwater.
      You bought D2 from the harbor for 24, and posted it at 31
      D2 is already yours.
      Tide 1: coins 36, rent 3, tax 4. Your move?
      You built a hut on D2 for 20, and posted it at 50
      That costs 30, and you have 16.
      Tide 1: coins 16, rent 6, tax 5. Your move?
      """)
  })
}

test "each line is answered before the next is typed" with scenarios {
  scenarios.run(main, autostart: false, () => {
    process = start_command("--seed 1")
    expect becomes_true(1s, () => process.stdout().ends_with("Your move?\n"))
    process.type_text("buy D2 1\nend\n")
    expect becomes_true(1s, () => process.stdout().contains("** Moss bought D2 from you for 1,"))
    process.type_text("quit\n")
    expect process.wait_for_exit(1s) == 0
  })
}

test "a sale that's made after the player's last turn is in a record that they see" with scenarios {
  scenarios.run(main, autostart: false, () => {
    output = output_of("end\n".repeat(11) + "sales\nend\nsales\n")
    expect output.contains("\nVera bought E2 from Gull for 23, and posted it at 28\n")
    expect output.contains("\n  12  E2   Gull    Vera      23\n")
  })
}
