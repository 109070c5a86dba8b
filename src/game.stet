// The rules of the game, and the part of a round that everyone may see.
import ./cards { Card, deck_size, suit }
import ./tables { cards_used, is_first_in, is_last_in, is_merge }

pub const hand_size = 4

// There has to be a card left to draw after every hand is dealt.
pub const max_players = (deck_size - 1) / hand_size

// Each person has one device, and both go by the person's position in the script's list.
pub type DeviceId = Size

// What a person can try. A discard that names no card is of the suggested one.
pub type Move = draw | discard(Card?) | join | fold

pub data Play { player: DeviceId, card: Card }

// Only the player whose turn it is adds a play. So copies of a table never disagree on the plays,
// and the one with more has the newer seats too. But anyone may fold at any time, so each copy may
// have folds that the other lacks.
pub type Table {
  pub readonly seats: List<DeviceId>,  // in the order of play
  pub readonly next_seat: Size = 0,    // where the last play passed the turn, folded or not
  pub readonly plays: List<Play> = [],
  pub readonly suit_winner: DeviceId? = none,  // who has won with four of a suit
  pub readonly folded: Set<DeviceId> = Set(),
  pub readonly fifths: Set<DeviceId> = Set(),  // those who folded with a fifth card
  pub readonly is_knockout: Bool = false,
  pub readonly knockout_winner: DeviceId? = none,  // who has declared a win as the last player left
}
  claim @next_seat < @seats.size
  // One deck is enough for every hand and every finished turn.
  claim @seats.size * hand_size + @plays.size <= deck_size

pub fn Table.new(players: [DeviceId], is_knockout: Bool = false) -> Table {
  require 1 <= players.size <= max_players

  Table { seats: copy players, is_knockout }
}

// Turns skip folded players. It's nobody's once all have folded.
pub fn Table.turn(self) -> DeviceId? {
  claim if result is some(player) {
    is_first_in(self, player)
  } else {
    every seat in @seats { @folded.has(seat) }
  }

  @first_still_in(@seats[@next_seat..]) else @first_still_in(@seats[..@next_seat])
}

fn Table.first_still_in(self, seats: [DeviceId]) -> DeviceId? {
  seats.first_where(seat => not @folded.has(seat))
}

// The cards that are neither owed to a hand nor used up by a finished turn or a folded fifth.
pub fn Table.cards_left(self) -> Int {
  deck_size - @seats.size * hand_size - @plays.size - @fifths.size
}

pub fn Table.is_over(self) -> Bool {
  @suit_winner is not none
    or @knockout_winner is not none
    or @cards_left() <= 0
    or @seats.all(seat => @folded.has(seat))
}

// There has to be a card left to draw after a newcomer's hand is dealt. Each turn that ends before
// then uses up a card too.
pub fn Table.has_room(self, after_turns: Size = 0) -> Bool {
  not @is_over() and @cards_left() - after_turns > hand_size
}

// Counts the discards, the folds and a knockout's win. All else that changes follows from those.
pub fn Table.events(self) -> Int {
  @plays.size + @folded.size + Int(@knockout_winner is not none)
}

pub fn Table.is_discarded(self, card: Card) -> Bool { @plays.any(play => play.card == card) }

pub fn Table.turns_taken(self, player: DeviceId) -> Int {
  @plays.count(play => play.player == player)
}

// Ends the current turn. The table learns whether the hand that's kept has won, but not its cards.
//
// Newcomers are seated as part of a play. A successor hears from whoever made the last play, so it
// learns of everyone who may hold cards, even if the old dealer told nobody.
pub fn Table.play(edit self, card: Card, has_won: Bool, newcomers: [DeviceId] = []) {
  proved require not @is_over()
  claim (old self).turn() is some(player) and @plays == old @plays + [Play { player, card }]
  claim every seat in old @seats { @seats.has(seat) }
  claim every seat in @seats { (old @seats).has(seat) or newcomers.has(seat) }
  claim @seats.size >= (old @seats).size and cards_used(self) <= deck_size
  claim identical(@folded, old @folded) and identical(@fifths, old @fifths)
  claim @is_knockout == old @is_knockout and @knockout_winner is none

  player = @turn() else panic("it's someone's turn until the round is over")
  @plays.push(Play { player, card })
  if has_won { @suit_winner = player }
  for newcomer in newcomers {
    if @has_room() { @seats.push_unique(newcomer) }
  }

  seat = @seats.find(player) else panic("the turn belongs to a seated player")
  @next_seat = (seat + 1) % @seats.size
}

pub fn Table.fold(edit self, player: DeviceId, has_fifth: Bool) {
  @folded.add(player)
  if has_fifth { @fifths.add(player) }
}

// Wins a knockout for this player, if everyone else has folded and the round hasn't ended
// otherwise.
//
// Only the player's own device may call this. Any other copy of the table may lack their fold, or a
// discard of theirs that won or seated a newcomer.
pub fn Table.win_if_last(edit self, player: DeviceId) {
  claim identical(self, Table { ..old self, knockout_winner: @knockout_winner })
  claim @knockout_winner
    == (old @knockout_winner else if is_last_in(old self, player) { some(player) } else { none })

  if not @is_knockout or @is_over() { return }
  if @seats.all(seat => seat == player or @folded.has(seat)) { @knockout_winner = player }
}

// Keeps the newer plays, the folds of both, and a knockout's win from either.
pub fn Table.merge(edit self, other: Table) {
  claim is_merge(old self, other, self)
  claim @is_knockout == old @is_knockout
    and @knockout_winner == (old @knockout_winner else other.knockout_winner)

  if other.plays.size > @plays.size {
    @seats = other.seats
    @next_seat = other.next_seat
    @plays = other.plays
    @suit_winner = other.suit_winner
  }

  @knockout_winner = @knockout_winner else other.knockout_winner
  @folded.add_all(other.folded)
  @fifths.add_all(other.fifths)
}

// A player wins by ending a turn with cards of just one suit.
pub fn is_winning(hand: [Card]) -> Bool { hand.all(card => suit(card) == suit(hand[0])) }

// Suggests a discard: the first card of the hand's shortest suit.
pub fn weakest_card(hand: [Card]) -> Card? {
  hand.min_by(card => (hand.count(other => suit(other) == suit(card)), card))
}
