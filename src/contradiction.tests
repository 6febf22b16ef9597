import ./parser

fn is_contradictory(line: Str) -> Bool {
  find(parser.parse(line.words().map(word => "{word}"))) is not none
}

test "opposites can't hold at once, and nothing follows an exit" {
  expect is_contradictory(
    each(
      "7 quiet for 5s and 7 busy",
      "7 closed a and 8 quiet and 7 opened a",
      "children of 7 exited and children of 7 running",
      "7 exited then 8 quiet then 7 running then 8 quiet",
      "7 exited then tree of 7 quiet",
      "tree of 7 exited then children of 7 busy",
      "7 exited then ( 7 quiet or 7 opened a )",
      "( 7 exited and 8 quiet or 7 exited and 8 busy ) then 7 quiet",
    )
  )
}

test "a condition that could be met is left alone" {
  expect not is_contradictory(
    each(
      "7 quiet then 7 busy",
      "7 quiet and 8 busy",
      "7 closed a and 7 opened b",
      "7 exited then 7 closed a",
      "7 exited then children of 7 quiet",
      "7 exited then tree of 7 running",
      "children of 7 exited then children of 7 running",
      "7 exited then ( 7 quiet or 8 quiet )",
      "7 exited then ( 8 quiet or 7 quiet )",
      "( 7 exited or 8 exited ) then 7 quiet",
      "( 7 quiet then 8 quiet ) and 7 busy",
      "( 7 running then 8 quiet ) and 7 exited",
    )
  )
}
