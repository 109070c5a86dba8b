test "the turn goes round the seats in order" {
  var table = Table.new([5, 2, 7]), turns = List<DeviceId>()
  for card in 0..4 {
    turns.push(table.turn)
    table.play(card, has_won: false)
  }

  expect turns == [5, 2, 7, 5]
  expect table.turns_taken(5) == 2 and table.turns_taken(7) == 1
  expect table.is_discarded(3) and not table.is_discarded(4)
}

test "a round ends when a player wins" {
  var table = Table.new([5, 2])
  table.play(0, has_won: false)
  expect not table.is_over()
  table.play(1, has_won: true)
  expect table.is_over() and table.winner == 2
}

test "a round ends with no winner when the last card has been drawn" {
  var table = Table.new([0, 1, 2])
  for card in 0..40 {
    expect not table.is_over()
    table.play(card, has_won: false)
  }

  expect table.is_over() and table.winner is none
}

expect is_winning([13, 14, 20, 25])
expect not is_winning([12, 13, 14, 15])
expect weakest_card([0, 1, 30, 13, 14]) == 30
expect weakest_card([40, 1, 30, 2, 3]) == 30

test "newcomers are seated once, at the end of the table, while there are cards for them" {
  var table = Table.new([0, 1])
  table.play(0, has_won: false, newcomers: [7, 1, 7])
  expect table.seats == [0, 1, 7] and table.turn == 1

  table.play(1, has_won: false, newcomers: List.filled_by(20, index => DeviceId(10 + index)))
  expect table.seats.size == 12 and table.cards_left() == 2 and table.turn == 7
}

test "nobody is seated by the play that ends a round" {
  var table = Table.new([0, 1])
  table.play(0, has_won: true, newcomers: [7])
  expect table.seats == [0, 1]
}
