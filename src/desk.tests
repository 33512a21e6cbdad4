import ./cells { Cell }

test "looking ahead runs just the searches that will be asked for" {
  var desk = Desk(1, 2)
  desk.look_ahead(
    ["search B8+31 ? C", "search 80+20", "junk", "ship", "search 80+19"],
    20,
    none,
    [],
  )
  expect desk.found_ahead.size == 1

  some(:look_for(refused)) = moves.parse("search B8+31 ? C") else panic("it's a search")
  expect desk.look_for(refused, none, Notebook(), 20) fails :wrong_column

  // Asking for no effort shows that the result is used, and not worked out again.
  typed = Query { cell: Cell { column: 0, row: 20 } }
  var unprepared = Desk { ..desk, found_ahead: Deque() }, idle = copy unprepared
  reply = desk.look_for(typed, none, Notebook(), 0)
  expect reply == unprepared.look_for(typed, none, Notebook(), 20)
  expect reply != idle.look_for(typed, none, Notebook(), 0)
}

test "looking ahead expects each search under the jig that will be on by then" {
  var hard = Desk(1, 2), typed_out = Desk(1, 2)
  aim = "search 80+20"
  hard.look_ahead([aim, "unjig", aim, "next", aim, "next", aim, "next", aim], 20, 0xb4, [
    0xe1, 0x8e,
  ])
  typed_out.look_ahead(["B4", "?", "E1", "8E", "8E"].map(digits => "{aim} {digits}"), 20, none, [])
  expect hard.found_ahead.size == 5 and hard.found_ahead == typed_out.found_ahead
}
