import ./notebook { begun_game, blank_game, setting }
import ./saved_game { Order }

test "a link's game takes the place of one that it only adds to" {
  var carried = begun_game()
  match each(0..5) {
    0 => {}
    1 => carried.orders.push(Order { braider: :noor, setting })
    2 => carried.lens.slide_to(0)
    3 => carried.lens.place(2, 20)
    else => carried.markings[1].toggle_handover(9)
  }

  var notebook = Notebook { games: [begun_game(), blank_game(2)] }
  expect save_carried(edit notebook, carried, :keep_progress) == :nothing
  expect notebook.games == [blank_game(2), carried]
}

test "a link's game never replaces other samples" {
  var carried = begun_game()
  match each(0..4) {
    0 => carried.orders.truncate(1)
    1 => carried.orders.reverse()
    2 => carried.orders[1].setting.speed = :quick
    else => carried = blank_game(1)
  }

  var notebook = Notebook { games: [begun_game()] }
  expect save_carried(edit notebook, carried, each(Choice.all)) == :samples
  expect notebook.games == [begun_game()]
}

test "a link's game needs leave to replace other measures or marks" {
  var carried = begun_game()
  match each(0..4) {
    0 => carried.lens = blank_game(1).lens
    1 => carried.markings = blank_game(1).markings
    2 => carried.markings[0].toggle_sure(0)
    else => carried.markings[0].toggle_handover(9)
  }

  var notebook = Notebook { games: [begun_game()] }
  expect save_carried(edit notebook, carried, :keep_progress) == :progress
    and notebook.games == [begun_game()]
  expect save_carried(edit notebook, carried, :lose_progress) == :nothing
    and notebook.games == [carried]
}

test "a link's game never replaces a finished one" {
  finished = SavedGame { ..begun_game(), outcome: :lost }
  var notebook = Notebook { games: [finished] }
  expect save_carried(edit notebook, begun_game(), each(Choice.all)) == :verdict
  expect notebook.games == [finished]
}
