// The rules of the game, and the part of a round that everyone may see.
import ./cards { Card, deck_size, suit }

pub const hand_size = 4

// There has to be a card left to draw after every hand is dealt.
pub const max_players = (deck_size - 1) / hand_size

// Each person has one device, and both go by the person's position in the script's list.
pub type DeviceId = Size

pub data Play { player: DeviceId, card: Card }

// Only the player whose turn it is adds a play. So copies of a table never disagree, and the one
// with more plays is the newer.
pub type Table {
  pub readonly seats: List<DeviceId>,  // in the order of play
  pub readonly turn: DeviceId,
  pub readonly plays: List<Play> = [],
  pub readonly winner: DeviceId? = none,
}
  claim @seats.has(@turn)
  // One deck is enough for every hand and every finished turn.
  claim @seats.size * hand_size + @plays.size <= deck_size

pub fn Table.new(players: [DeviceId]) -> Table {
  require 1 <= players.size <= max_players

  Table { seats: copy players, turn: players[0] }
}

// The cards that are neither owed to a hand nor used up by a finished turn.
pub fn Table.cards_left(self) -> Int { deck_size - @seats.size * hand_size - @plays.size }

pub fn Table.is_over(self) -> Bool { @winner is not none or @cards_left() == 0 }

// There has to be a card left to draw after a newcomer's hand is dealt.
pub fn Table.has_room(self) -> Bool { not @is_over() and @cards_left() > hand_size }

pub fn Table.is_discarded(self, card: Card) -> Bool { @plays.any(play => play.card == card) }

pub fn Table.turns_taken(self, player: DeviceId) -> Int {
  @plays.count(play => play.player == player)
}

// Ends the current turn. The table learns whether the hand that's kept has won, but not its cards.
//
// Newcomers are seated as part of a play. A successor hears from whoever made the last play, so it
// learns of everyone who may hold cards, even if the old dealer told nobody.
pub fn Table.play(edit self, card: Card, has_won: Bool, newcomers: [DeviceId] = []) {
  proved require not @is_over()
  claim @plays == old @plays + [Play { player: old @turn, card }]
  claim every seat in old @seats { @seats.has(seat) }
  claim every seat in @seats { (old @seats).has(seat) or newcomers.has(seat) }

  @plays.push(Play { player: @turn, card })
  if has_won { @winner = @turn }
  for newcomer in newcomers {
    if @has_room() { @seats.push_unique(newcomer) }
  }

  seat = @seats.find(@turn) else panic("the turn belongs to a seated player")
  @turn = @seats[(seat + 1) % @seats.size]
}

// A player wins by ending a turn with cards of just one suit.
pub fn is_winning(hand: [Card]) -> Bool { hand.all(card => suit(card) == suit(hand[0])) }

// Suggests a discard: the first card of the hand's shortest suit.
pub fn weakest_card(hand: [Card]) -> Card? {
  hand.min_by(card => (hand.count(other => suit(other) == suit(card)), card))
}
