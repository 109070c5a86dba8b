import ./people { ann, bo, cy, flo, gus, hal }

test "the turn goes round the seats in order" {
  var table = Table.new([flo, cy, hal]), turns = List<DeviceId?>()
  for card in 0..4 {
    turns.push(table.turn())
    table.play(card, has_won: false)
  }

  expect turns == [flo, cy, hal, flo]
  expect table.turns_taken(flo) == 2 and table.turns_taken(hal) == 1
  expect table.is_discarded(3) and not table.is_discarded(4)
}

test "a round ends when a player wins" {
  var table = Table.new([flo, cy])
  table.play(0, has_won: false)
  expect not table.is_over()
  table.play(1, has_won: true)
  expect table.is_over() and table.suit_winner == cy
}

test "a round ends with no winner when the last card has been drawn" {
  var table = Table.new([ann, bo, cy])
  for card in 0..40 {
    expect not table.is_over()
    table.play(card, has_won: false)
  }

  expect table.is_over() and table.suit_winner is none
}

expect is_winning([13, 14, 20, 25])
expect not is_winning([12, 13, 14, 15])
expect weakest_card([0, 1, 30, 13, 14]) == 30
expect weakest_card([40, 1, 30, 2, 3]) == 30

test "newcomers are seated once, at the end of the table, while there are cards for them" {
  var table = Table.new([ann, bo])
  table.play(0, has_won: false, newcomers: [hal, bo, hal])
  expect table.seats == [ann, bo, hal] and table.turn() == bo

  table.play(1, has_won: false, newcomers: List.filled_by(20, index => DeviceId(10 + index)))
  expect table.seats.size == 12 and table.cards_left() == 2 and table.turn() == hal
}

test "nobody is seated by the play that ends a round" {
  var table = Table.new([ann, bo])
  table.play(0, has_won: true, newcomers: [hal])
  expect table.seats == [ann, bo]
}

test "turns skip folded players, and the last one left plays on alone" {
  var table = Table.new([flo, cy, hal])
  table.fold(cy, has_fifth: false)
  expect table.turn() == flo
  table.play(0, has_won: false)
  expect table.turn() == hal
  table.fold(hal, has_fifth: false)
  expect table.turn() == flo
  table.play(1, has_won: false)
  expect table.turn() == flo and not table.is_over()
  table.fold(flo, has_fifth: false)
  expect table.turn() is none and table.is_over()
}

test "a folded fifth card uses up a card of the pile" {
  var table = Table.new([ann, bo, cy])
  table.fold(ann, has_fifth: false)
  expect table.cards_left() == 40
  for card in 0..39 { table.play(card, has_won: false) }
  expect not table.is_over()
  table.fold(cy, has_fifth: true)
  expect table.cards_left() == 0 and table.is_over()
}

test "a fold that crosses with a play gives the same table in either order" {
  var played = Table.new([ann, bo, cy]), folded = copy played
  played.play(9, has_won: false, newcomers: [hal])
  folded.fold(bo, has_fifth: false)

  var one = copy played, other = copy folded
  one.merge(folded)
  other.merge(played)
  expect one == other
  expect one.seats == [ann, bo, cy, hal] and one.is_discarded(9) and one.turn() == cy
}

test "only the last player left can win by that, and only in a knockout" {
  is_knockout = each(false, true)
  player: DeviceId = each(flo, cy, hal, gus)
  var table = Table.new([flo, cy, hal], is_knockout)
  table.fold(flo, has_fifth: false)
  table.win_if_last(player)
  expect not table.is_over()

  table.fold(hal, has_fifth: false)
  table.win_if_last(player)
  expect table.is_over() == (is_knockout and player == cy)
  expect table.knockout_winner == if table.is_over() { some(player) } else { none }
}

test "a knockout that has ended in another way isn't won by the last player left" {
  var table = Table.new([ann, bo], is_knockout: true)
  match each("suit", "pile", "folds") {
    "suit" => table.play(0, has_won: true)
    "pile" => for card in 0..44 { table.play(card, has_won: false) }
    else => table.fold(ann, has_fifth: false)
  }

  table.fold(bo, has_fifth: false)
  table.win_if_last(ann)
  expect table.is_over() and table.knockout_winner is none
}

test "a knockout's win survives a merge in either order" {
  var behind = Table.new([ann, bo], is_knockout: true), won = copy behind
  if each(false, true) { won.play(9, has_won: false) }
  won.fold(bo, has_fifth: false)
  won.win_if_last(ann)

  var one = copy behind, other = copy won
  one.merge(won)
  other.merge(behind)
  expect one == won and other == won and won.knockout_winner == ann
}
