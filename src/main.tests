import server/scenarios { becomes_true, run_command, start_command }

fn output_of(input: Str) -> Text {
  outcome = run_command("--seed 1", input: input)
  expect (outcome.exit_code, outcome.stderr) == (0, "")
  outcome.stdout
}

test "twelve turns end in final fortunes, and a seed repeats" with scenarios {
  scenarios.run(main, autostart: false, () => {
    whole_game = output_of("end\n".repeat(12))
    expect whole_game.contains("=== Final fortunes ===")
    expect output_of("end\n".repeat(13)) == whole_game
    expect output_of("end\n".repeat(11)).contains("You swim for shore in tide 12.")
  })
}

test "the seed isn't printed until the last line" with scenarios {
  scenarios.run(main, autostart: false, () => {
    output = run_command("--seed 987654321", input: "rules\n" + "end\n".repeat(12)).stdout
    expect output.count("987654321") == 1
    expect output.ends_with("use --seed 987654321.\n")
  })
}

test "a negative seed is printed as it was given, even with no input" with scenarios {
  scenarios.run(main, autostart: false, () => {
    output = run_command("--seed -5", input: "").stdout
    expect output.ends_with("\nTo meet this turtle again, use --seed -5.\n")
  })
}

test "the end of the input is the same as quit, however its lines end" with scenarios {
  scenarios.run(main, autostart: false, () => {
    output = output_of("buy D2 30\r\nend")
    expect output == output_of("buy D2 30\nend\nquit\nbuy C3 5\n")
    expect output.ends_with("""
      You swim for shore in tide 2.
            Lots  Coins  Land  Fortune
      Gull     2     16    40       56
      Moss     2     15    40       55
      Vera     2     15    40       55
      You      1     36    15       51
      To meet this turtle again, use --seed 1.

      """)
  })
}

test "a refusal stops neither the line nor the game, and a mistyped line does nothing"
    with scenarios {
  scenarios.run(main, autostart: false, () => {
    expect output_of("buy D2 5 Z9 5\nbuy A1 5 D2 31 D2 6\nbuild D2 50 D2 70\n").contains("""
      There's no such lot. Use a name from the map, such as D2.
      A1 is still underwater.
      You bought D2 from the harbor for 24, and posted it at 31
      D2 is already yours.
      Tide 1: coins 36, rent 3, tax 4. Your move?
      You built a hut on D2 for 20, and posted it at 50
      That costs 30, and you have 16.
      Tide 1: coins 16, rent 6, tax 5. Your move?
      """)
  })
}

test "each line is answered before the next is typed" with scenarios {
  scenarios.run(main, autostart: false, () => {
    process = start_command("--seed 1")
    expect becomes_true(1s, () => process.stdout().ends_with("Your move?\n"))
    process.type_text("buy D2 1\nend\n")
    expect becomes_true(1s, () => process.stdout().contains("** Moss bought D2 from you for 1,"))
    process.type_text("quit\n")
    expect process.wait_for_exit(1s) == 0
  })
}

test "a sale that's made after the player's last turn is in a record that they see" with scenarios {
  scenarios.run(main, autostart: false, () => {
    output = output_of("end\n".repeat(11) + "sales\nend\nsales\n")
    expect output.contains("\nVera bought E2 from Gull for 23, and posted it at 0\n")
    expect output.contains("\n  12  E2   Gull    Vera      23\n")
  })
}

// What's printed after the last turn of a player who only types `end`.
fn ending_of(seed: Int) -> Text {
  output = run_command("--seed {seed}", input: "end\n".repeat(12)).stdout
  (_, ending) = output.cut_text("\nTide 12: ")
  (ending else panic("the player has a last turn")).lines()[1..].join("\n")
}

fn final_fortunes(ending: Str) -> Text {
  (_, fortunes) = ending.cut_text("=== Final fortunes ===\n")
  rows = (fortunes else panic("the game was finished")).lines()
  rows[1..5].map(row => "{row.cut(' ').0} {row.words().list()[4]}").join(", ")
}

// The moves run from the player's last turn to the tax.
fn expect_ending(seed: Int, fortunes: Str, moves: Str) {
  ending = ending_of(seed)
  expect ending.starts_with("{moves}\n")
  expect final_fortunes(ending) == fortunes
}

test "in the last tide, Moss asks at most a coin over Vera's 43, and Vera asks nothing"
    with scenarios {
  scenarios.run(main, autostart: false, () => {
    expect_ending(
      1,
      "Moss 198, Vera 159, Gull 82, You 60",
      """
        Moss posted B2 at 44, C2 at 44, C3 at 43, D2 at 33
        Vera bought E1 from the harbor for 18, and posted it at 0
        Vera bought E2 from Gull for 23, and posted it at 0
        Vera posted C1 at 0, D1 at 0
        Tax:  You 0, Moss 17, Vera 0, Gull 5
        """,
    )
  })
}

test "Moss raises no price to keep Vera off, and the tax that she saves wins the game"
    with scenarios {
  scenarios.run(main, autostart: false, () => {
    expect_ending(
      16,
      "Vera 432, Gull 421, Moss 99, You 60",
      """
        Moss bought E4 from the harbor for 13, and posted it at 16
        Moss posted B1 at 39, C1 at 23
        Vera bought E4 from Moss for 16, and posted it at 0
        Vera bought F3 from the harbor for 13, and posted it at 0
        Vera bought G2 from the harbor for 13, and posted it at 0
        Vera posted C2 at 0, C3 at 0, C4 at 0, D2 at 0, D3 at 0, E3 at 0
        Tax:  You 0, Moss 7, Vera 0, Gull 37
        """,
    )
  })
}

test "Moss's last deals are announced at the dropped price, even below their cost" with scenarios {
  scenarios.run(main, autostart: false, () => {
    expect_ending(
      19,
      "Vera 221, Moss 174, Gull 167, You 60",
      """
        Moss bought A1 from the harbor for 24, and posted it at 18
        Moss built a hut on A1 for 20, and posted it at 18
        Moss posted B1 at 18, B2 at 18
        Vera posted C2 at 0, D1 at 0, D2 at 0, E2 at 0
        Tax:  You 0, Moss 6, Vera 0, Gull 12
        """,
    )
  })
}

test "Moss's last prices allow for the 24 that Moss has just added to Vera's 19" with scenarios {
  scenarios.run(main, autostart: false, () => {
    expect_ending(
      36,
      "Moss 204, Gull 143, Vera 125, You 60",
      """
        Moss bought D1 from Vera for 24, and posted it at 27
        Moss posted B2 at 44, B3 at 12, C2 at 44, C3 at 44
        Vera bought D1 from Moss for 27, and posted it at 0
        Vera posted D2 at 0, D3 at 0, E3 at 0
        Tax:  You 0, Moss 15, Vera 0, Gull 18
        """,
    )
  })
}

test "Moss's last prices are 0 if Vera is in debt" with scenarios {
  scenarios.run(main, autostart: false, () => {
    expect_ending(
      365,
      "Gull 611, Moss 566, You 60, Vera -1",
      """
        Moss bought C1 from Gull for 18, and posted it at 0
        Moss built a hut on B1 for 20, and posted it at 0
        Moss built a hut on C2 for 20, and posted it at 0
        Moss built a hut on C3 for 20, and posted it at 0
        Moss posted A1 at 0, A2 at 0, B2 at 0, B3 at 0, C4 at 0
        Tax:  You 0, Moss 0, Vera 0, Gull 57
        """,
    )
  })
}

test "Moss's last prices are 1 if Vera has no coins" with scenarios {
  scenarios.run(main, autostart: false, () => {
    expect_ending(
      2135,
      "Moss 208, Gull 125, You 60, Vera 0",
      """
        Moss bought C4 from the harbor for 9, and posted it at 1
        Moss posted B2 at 1, C2 at 1, C3 at 1, D3 at 1
        Tax:  You 0, Moss 1, Vera 0, Gull 11
        """,
    )
  })
}
