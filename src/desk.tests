import ./cells { Cell }

test "looking ahead runs just the searches that will be asked for" {
  var desk = Desk(1, 2)
  desk.look_ahead(["search B8+31 ? C", "search 80+20", "junk", "ship", "search 80+19"], 20)
  expect desk.found_ahead.size == 1

  some(:look_for(refused)) = moves.parse("search B8+31 ? C") else panic("it's a search")
  expect desk.look_for(refused, Notebook(), 20) fails search.WrongColumn {}

  // Asking for no effort shows that the result is used, and not worked out again.
  goal = Goal { cell: Cell { column: 0, row: 20 } }
  var unprepared = Desk { ..desk, found_ahead: Deque() }, idle = copy unprepared
  reply = desk.look_for(goal, Notebook(), 0)
  expect reply == unprepared.look_for(goal, Notebook(), 20)
  expect reply != idle.look_for(goal, Notebook(), 0)
}
