fn stops(text: Str) -> List<Text> {
  plan = Plan.parse(text)
  plan.visits.map(
    visit => "{plan.routes[visit.shuttle].name} {plan.cells[visit.cell]}@{visit.tick}"
  )
}

test "each cell is entered a tick after the last, unless it has a tick of its own" {
  expect stops("ann: 0,0 1,0 1,-1@5 0,-1") == ["ann 0,0@0", "ann 1,0@1", "ann 1,-1@5", "ann 0,-1@6"]
}

test "a repeated cell is one longer visit" {
  expect stops("ann: 0,0 0,0 0,0@7 1,0 1,0") == ["ann 0,0@0", "ann 1,0@8"]
}

test "comments and blank lines are skipped, and a cell has one id" {
  plan = Plan.parse("# two\n\nann: 0,0 1,0  # east\r\nbö:0,1 0,0\n")
  expect plan.routes
    == [Route { name: "ann", first: 0, last: 1 }, Route { name: "bö", first: 2, last: 3 }]
  expect plan.cells.size == 3 and plan.visits[0].cell == plan.visits[3].cell
  expect plan.move_count() == 2
}

fn mistake(text: Str) -> Text {
  _ = Plan.parse(text) catch bad { return "{bad.line} {bad.word} {bad.mistake.name}" }
  "none"
}

test mistake {
  ""                                => "none"
  "0,0 1,0"                         => "1 0,0 no_name"
  ": 0,0"                           => "1 : no_name"
  "ann lee: 0,0"                    => "1 ann no_name"
  "ann: 0,0\n\nann: 1,1"            => "3 ann repeated_name"
  "ann:"                            => "1 ann no_cells"
  "ann: 0"                          => "1 0 bad_cell"
  "ann: 0,0 1,0@-1"                 => "1 1,0@-1 bad_cell"
  "ann: 2147483648,0"               => "1 2147483648,0 bad_cell"
  "ann: 0,0@1"                      => "1 0,0@1 late_start"
  "ann: 0,0 1,0@0"                  => "1 1,0@0 tick_not_later"
  "ann: 0,0 1,0@4294967295 2,0"     => "1 2,0 out_of_ticks"
  "ann: 0,0 1,1"                    => "1 1,1 not_adjacent"
  "ann: 2147483647,0 -2147483648,0" => "1 -2147483648,0 not_adjacent"
}
