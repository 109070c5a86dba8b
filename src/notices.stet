// What a device shows on its screen. A person sees nothing else.
import ./cards { Card }
import ./game { DeviceId, Play, Table }
import ./messages { News }
import ./reports { is_change }

pub type Notice =
  | asked_to_draw
  | asked_to_join
  | dealt(to: DeviceId, cards: List<Card>)
  | received(cards: List<Card>, hand: List<Card>)
  | played(Play)
  | seated(DeviceId)
  | folded(DeviceId)
  | turn(DeviceId)
  | won_with_suit(DeviceId)
  | won_knockout(DeviceId)
  | pile_ran_out
  | all_folded
  | silent(dealer: DeviceId)
  | took_over(from: DeviceId)
  | paused(dealer: DeviceId)
  | record(player: DeviceId, hand: List<Card>, owed: Int)
  | waiting_for(List<DeviceId>)
  | reshuffled(undealt: Int)
  | resumed(dealer: DeviceId)
  | retired
  | dropped_cards(from: DeviceId)

pub type Screen = List<Notice>

// Says whose turn it is, or how the round ended.
pub fn standing(table: Table) -> Notice {
  if table.suit_winner is some(winner) { return :won_with_suit(winner) }
  if table.cards_left() <= 0 { return :pile_ran_out }
  if table.knockout_winner is some(winner) { return :won_knockout(winner) }
  if table.turn() is some(player) { :turn(player) } else { :all_folded }
}

// Adds a line to the screen for each thing that has happened between one news and the next.
pub fn show_changes(before: News, after: News, edit screen: Screen) {
  claim every at, notice in screen {
    (at < (old screen).size and notice == (old screen)[at]) or is_change(before, after, notice)
  }

  plays = after.table.plays[before.table.plays.size..]
  for play in plays { screen.push(:played(play)) }
  for player in after.table.seats {
    if not before.table.seats.has(player) { screen.push(:seated(player)) }
  }

  folds = after.table.seats.filter(player => {
    after.table.folded.has(player) and not before.table.folded.has(player)
  })

  if not before.table.is_over() {
    for player in folds { screen.push(:folded(player)) }
  }

  // A takeover may outlast the round, but then it has no play to pause or resume.
  if after.table.is_over() {
    if not before.table.is_over() { screen.push(standing(after.table)) }
    return
  }

  is_handover = after.term != before.term or after.is_paused != before.is_paused
  dealer = after.term.dealer
  if is_handover {
    screen.push(if after.is_paused { :paused(dealer) } else { :resumed(dealer) })
  }

  is_new_turn = plays.size > 0 or (folds.size > 0 and after.table.turn() != before.table.turn())
  if (is_handover or is_new_turn) and not after.is_paused { screen.push(standing(after.table)) }
}

// Why a device won't do what its owner asks.
pub table Refusal | reason: Str {
  not_playing     | "only a seated player can"
  round_over      | "the round is over"
  paused          | "play is paused until the new dealer has every hand"
  out_of_turn     | "it's someone else's turn"
  already_drawn   | "a turn has only one draw"
  not_drawn       | "a turn begins with a draw"
  card_on_its_way | "the drawn card hasn't arrived"
  not_held        | "that card isn't in the hand"
  has_dealt       | "a device that has dealt can't play in the same round"
  already_playing | "this device is already in the game"
  no_room         | "there aren't enough cards left for another hand"
  not_dealt_in    | "the first four cards haven't arrived"
  has_folded      | "this hand has been folded"
}
