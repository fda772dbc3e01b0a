import ./notebook { begun_game, blank_game }
import ./saved_game { SavedGame }

test "a tab keeps its unsaved games beside other tabs' saves, and only the oldest make room" {
  var before = Notebook {}
  for number in 1..=50 { before.write(blank_game(number)) }
  begun = List.filled_by(4, at => SavedGame { ..begun_game(), id: blank_game(at + 1).id })
  finished = SavedGame { ..begun[1], outcome: :lost }

  var mine = copy before, now = copy before
  for saved in [begun[0], begun[1], blank_game(51)] { mine.write(saved) }
  for saved in [finished, blank_game(52), begun[3]] { now.write(saved) }
  merge_saves(edit mine, before, now)

  // The other tabs had dropped no. 1, and they saved no. 2 while this one couldn't.
  expect mine.games[..45] == before.games[5..]
  expect mine.games[45..] == [finished, blank_game(52), begun[3], begun[0], blank_game(51)]
}
