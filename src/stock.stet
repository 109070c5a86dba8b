// What only a dealer knows: the order of the undealt pile, and who got each other card.
import random
import ./cards { Card, full_deck }
import ./game { DeviceId }

// Who each card was dealt to, whether it's on its way, in their hand or already discarded.
pub type Holders = Map<Card, DeviceId>

pub fn add_holders(edit holders: Holders, others: Holders) {
  claim every card: Card {
    holders.get(card) == (others.get(card) else (old holders).get(card))
  }

  for card, holder in others { holders[card] = holder }
}

pub fn add_hand(edit holders: Holders, player: DeviceId, cards: [Card]) {
  claim every card: Card {
    holders.get(card) == if cards.has(card) { some(player) } else { (old holders).get(card) }
  }

  for card in cards { holders[card] = player }
}

pub type Stock { pub readonly pile: List<Card>, pub readonly holders: Holders }
  // Every card has been dealt, or else is in the pile once.
  claim every card: Card { @pile.count_of(card) == Int(not @holders.has(card)) }

// How many cards the player has been dealt.
pub spec fn share(holders: Holders, player: Int) -> Int {
  holders.values().count(holder => holder == player)
}

// The cards that make up that share. A proof compares shares by comparing these.
pub spec fn cards_of(holders: Holders, player: DeviceId) -> [Card] {
  claim every card: Card { result.has(card) == (holders.get(card) == player) }
  claim result.size == share(holders, player) and result.all_distinct(card => card)

  holders.keys().filter(card => holders.get(card) == player)
}

// Makes a pile of all the cards that nobody has been dealt.
pub fn Stock.shuffled(take holders: Holders, edit rng: random.Rng) -> Stock {
  claim identical(result.holders, old holders)

  var pile = full_deck().filter(card => not holders.has(card))
  rng.shuffle(edit pile)
  Stock { pile, holders }
}

pub fn Stock.dealt_to(self, player: DeviceId) -> List<Card> {
  claim every card: Card { result.has(card) == (@holders.get(card) == player) }
  claim result.size == share(@holders, player) and result.all_distinct(card => card)

  @holders.keys().filter(card => @holders.get(card) == player)
}

pub spec fn Stock.can_supply(self, player: DeviceId, total: Int) -> Bool {
  total - share(@holders, player) <= @pile.size
}

// Deals until the player has had `total` cards this round, and returns the new ones. Asking for a
// total, and not for one more, makes a repeated request harmless.
pub fn Stock.deal_up_to(edit self, player: DeviceId, total: Int) -> List<Card> {
  proved require @can_supply(player, total)
  claim never panics

  // A card is never taken back, or dealt to a second player.
  claim every card: Card {
    @holders.get(card) == (old @holders).get(card)
      or (not (old @holders).has(card) and @holders.get(card) == player)
  }

  // The player gets just what they lack, and nobody else gets anything.
  claim share(@holders, player) == max(share(old @holders, player), total)
  claim every other: DeviceId {
    other == player or share(@holders, other) == share(old @holders, other)
  }

  var dealt = List<Card>()
  for had in @dealt_to(player).size..total {
    invariant total - had <= @pile.size

    card = @pile.pop() else panic("a round ends before its pile runs out")
    @holders[card] = player
    dealt.push(card)
  }

  dealt
}

// Puts any card that never reached a folded player at the bottom of the pile. `sealed` has the
// cards that did.
pub fn Stock.take_back(edit self, folded: Set<DeviceId>, sealed: Holders) {
  claim every card: Card {
    holder = (old @holders).get(card)
    is_late = holder is some(player) and folded.has(player) and sealed.get(card) != player
    @holders.get(card) == if is_late { none } else { holder }
  }

  claim every player: DeviceId { share(@holders, player) <= share(old @holders, player) }

  late = @holders.filter((card, holder) => folded.has(holder) and sealed.get(card) != holder)
  @holders.retain((card, _) => not late.has(card))
  prove every card: Card { late.keys().count_of(card) == Int(late.has(card)) }
  @pile = late.keys() + @pile
}
