// What the people at the table can count on at any moment of any round. These follow from the
// invariant, and are stated apart from it so that a change to the protocol can't weaken them.
import ./cards { Card }
import ./counting { subset_is_no_larger }
import ./draws { hand_is_what_was_kept }
import ./game { DeviceId }
import ./history { result_is_final }
import ./invariant { is_sound_device }
import ./notices { Notice, standing }
import ./player { Player }
import ./preservation { State, turn_is_current }
import ./reports { may_show }
import ./round { Round }
import ./steps { has_folded, has_received, is_host, is_player }
import ./stock { cards_of }
import ./tables { is_to_play }

// A device keeps a record of every card that it has ever shown its player as theirs.
pub proof fn a_seen_card_is_never_dealt_again(round: Round, card: Card, first: Int, second: Int) {
  require 0 <= first < round.devices.size, has_received(round.devices[first], card)
  require 0 <= second < round.devices.size, second != first

  claim not has_received(round.devices[second], card)
  claim round.overview.stock.pile.count_of(card) == 0
}

// Of the cards that a notice could name, none is in the pile, or hidden in someone else's hand.
pub proof fn a_screen_gives_no_card_away(round: Round, id: DeviceId, notice: Notice, card: Card) {
  require id < round.devices.size, not is_host(round.devices[id])
  require may_show(round.devices[id], notice), names_card(notice, card)

  claim round.overview.stock.pile.count_of(card) == 0
  claim round.overview.table.is_discarded(card)
    or every other, device in round.devices { has_received(device, card) == (other == id) }
}

spec fn names_card(notice: Notice, card: Card) -> Bool {
  match notice {
    :dealt(_, cards) | :record(_, cards, _) => cards.has(card)
    :received(cards, hand) => cards.has(card) or hand.has(card)
    :played(play) => play.card == card
    :asked_to_draw | :asked_to_join | :seated(_) | :turn(_) | :won_with_suit(_) | :pile_ran_out =>
      false
    :silent(_) | :took_over(_) | :paused(_) | :waiting_for(_) | :reshuffled(_) => false
    :resumed(_) | :retired | :dropped_cards(_) | :folded(_) | :all_folded | :won_knockout(_) =>
      false
  }
}

pub proof fn hands_are_sent_only_to_dealers(round: Round) {
  claim every _, message in round.mail {
    every device in round.devices {
      if message.is_for(device.id) and message.body is :hand(_, _) { is_host(device) }
    }
  }
}

pub proof fn everyone_sees_the_same_plays(round: Round) {
  claim every device in round.devices {
    device.news.table.plays.is_prefix_of(round.overview.table.plays)
  }
}

// A device that knows of an end knows the real one, whichever folds it has yet to hear of.
pub proof fn everyone_sees_the_same_result(round: Round, id: DeviceId) {
  require id < round.devices.size, round.devices[id].news.table.is_over()
  claim round.overview.table.is_over()
  claim standing(round.devices[id].news.table) == standing(round.overview.table)

  result_is_final(round.overview, round.devices[id].news.table)
}

// Any device that knows of a fold carries that whole hand, and none of it is anywhere else.
pub proof fn a_folded_hand_is_kept(round: Round, carrier: DeviceId, id: DeviceId, card: Card) {
  require carrier < round.devices.size, round.devices[carrier].news.table.folded.has(id)

  spec is_sealed = round.devices[carrier].news.sealed.get(card) == id
  claim id < round.devices.size and is_player(round.devices[id])
  claim is_sealed == has_received(round.devices[id], card)
  claim if is_sealed {
    round.overview.stock.pile.count_of(card) == 0
      and every other, device in round.devices { other == id or not has_received(device, card) }
  }

  prove is_sound_device(round.devices, round.overview, round.devices[carrier])
}

pub proof fn players_discard_only_their_own_cards(round: Round) {
  claim every play in round.overview.table.plays {
    has_received(round.devices[play.player], play.card)
  }
}

// Nobody gains a card, and nobody ends a turn without having drawn one. A fifth card is held only
// in its player's turn, or in a hand that was folded then.
pub proof fn a_player_gets_one_card_a_turn(round: Round, id: DeviceId, player: Player) {
  require id < round.devices.size, identical(round.devices[id].role, :player(player))

  spec table = round.overview.table
  spec turns = table.plays.count(play => play.player == id)
  spec held = player.hand(round.devices[id].news.table).size
  claim player.received.size == held + turns
  claim held <= if table.turn() == id or table.fifths.has(id) { 5 } else { 4 }
  claim turns == 0 or held >= 4

  prove is_sound_device(round.devices, round.overview, round.devices[id])
  own = round.devices[id].news.table
  if is_to_play(own, id) {
    turn_is_current(State { devices: round.devices, overview: round.overview }, id)
  }

  subset_is_no_larger(player.received.keys(), cards_of(round.overview.stock.holders, id))
  hand_is_what_was_kept(player, id, own, table)
}

// No screen or summary gives a knockout to someone who has folded, or over anyone who is still in,
// whatever has yet to reach it. Nor does one end an ordinary round that way.
pub proof fn only_the_last_player_left_wins_a_knockout(
  round: Round,
  id: DeviceId,
  winner: DeviceId,
) {
  require id < round.devices.size, standing(round.devices[id].news.table) == :won_knockout(winner)

  spec table = round.overview.table
  claim table.is_knockout and table.suit_winner is none and table.cards_left() > 0
  claim table.seats.has(winner) and not has_folded(round.devices[winner])
  claim every seat in table.seats { seat == winner or has_folded(round.devices[seat]) }
}
