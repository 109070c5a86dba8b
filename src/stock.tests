import ./people { ann, cy, dee }

fn fresh_stock(seed: Int) -> Stock {
  var rng = random.new(seed)
  Stock.shuffled(Map(), edit rng)
}

test "the order of the pile depends on the shuffle" {
  expect fresh_stock(1).pile != fresh_stock(2).pile
  expect fresh_stock(1).pile.sorted() == full_deck()
}

test "a repeated or overtaken request deals nothing more" {
  var stock = fresh_stock(1)
  hand = stock.deal_up_to(dee, 4)
  drawn = stock.deal_up_to(dee, 5)
  expect hand.size == 4 and drawn.size == 1
  expect stock.deal_up_to(dee, each(4, 5)).is_empty()
  expect stock.dealt_to(dee) == hand + drawn
  expect stock.dealt_to(cy).is_empty()
  expect stock.pile.size == 47
}

test "a rebuilt pile has just the cards that nobody was dealt" (dealt: List<Card>, seed: Int) {
  var rng = random.new(seed)
  stock = Stock.shuffled(Map.of(dealt, card => (card, ann)), edit rng)
  expect stock.pile.sorted() == full_deck().filter(card => not dealt.has(card))
}

test "a card that never reached a folded player goes to the bottom of the pile" {
  var stock = fresh_stock(1)
  hand = stock.deal_up_to(dee, 4)
  live = stock.deal_up_to(cy, 5)
  late = stock.deal_up_to(dee, 5)
  pile = stock.pile
  for _ in 0..each(1, 2) {
    stock.take_back(Set.of([dee]), Map.of(hand, card => (card, dee)))
  }

  expect stock.dealt_to(dee) == hand and stock.dealt_to(cy) == live
  expect stock.pile == late + pile
  expect stock.deal_up_to(cy, 5 + 43).last() == late[0]
}
