import ./cells { Cell }

test "looking ahead runs just the searches that will be asked for" {
  var desk = Desk(1, 2)
  desk.look_ahead(["search B8+31 ? C", "search 80+20", "junk", "ship", "search 80+19"], 20)
  expect desk.found_ahead.size == 1

  // An emptied result shows that it's used, and not worked out again.
  desk.found_ahead[0].1.clear()
  some(:look_for(refused)) = moves.parse("search B8+31 ? C") else panic("it's a search")
  expect desk.look_for(refused, Notebook(), 20) fails search.WrongColumn {}
  expect desk.look_for(Goal { cell: Cell { column: 0, row: 20 } }, Notebook(), 20)
    .contains("Nothing reached it")
}
