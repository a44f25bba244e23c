import ./samples { sample }

fn lead_lines(bars: Str, player: Str) -> List<Text> {
  song = sample(bars, ["lead player: {player}"])
  write(song, arrange.arrange(song)).lines()[4..4 + song.bar_count()].map(line => copy line)
}

test "counts sixteenths and triplets" {
  expect [0, 6, 12, 18, 24, 32, 40, 51].map(count).join(" ") == "1 1e 1& 1a 2 2+1/3 2+2/3 3+1/8"
}

test "shows rolls, rests and notes that are held over a bar line" {
  bars = "| r:4 | [C] C5 C5 E5:2 | [F] ~ [G7] Db5:3/2 r:3/2 |"
  expect lead_lines(bars, "advanced") == [
    "   1  NC    rest",
    "   2  C     C5 on 1 2, E5 on 3 (roll 3)",
    "   3  F G7  keep rolling, C#5 on 2",
  ]
  expect lead_lines(bars, "beginner")[1..]
    == ["   2  C     C5 on 1 2, E5 on 3", "   3  F G7  let ring, C#5 on 2"]
}

test "each part says to roll only if its own player can" {
  slow = each(Role.all)
  song = sample("| [C] C5:4 | ~:4 |", ["strum: held", "{slow.name} player: beginner"])
  printed = write(song, arrange.arrange(song)).split_text("\n\n").list()
  for role in Role.all {
    expect printed[1 + Int(role)].contains("roll") == (role != slow)
  }
}
