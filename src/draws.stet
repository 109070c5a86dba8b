// Why nobody gains or loses a draw, however often the dealer changes.
//
// A player asks for a total, which goes up by one in each of their turns. No dealer, past or
// present, has dealt them more than that, and they can't end the turn with less.
import ./cards { Card }
import ./device { Device }
import ./game { DeviceId, Table, hand_size }
import ./invariant { is_sound, is_sound_device, is_sound_message, leads_to }
import ./messages { Message }
import ./player { Player }
import ./preservation { State, advances, is_move, turn_is_current }
import ./round { Overview }
import ./steps {
  has_received, is_to_play, is_truthful, keeps_count, received_by, turns_of, wanted_by,
}
import ./stock { Holders, share }

pub spec fn is_fair(devices: [Device], overview: Overview) -> Bool {
  is_within_requests(devices, overview, overview.stock.holders) and every device in devices {
    has_one_draw_a_turn(overview, device)
      and if device.role is :dealing(stock) { is_within_requests(devices, overview, stock.holders) }
  }
}

pub spec fn has_one_draw_a_turn(overview: Overview, device: Device) -> Bool {
  turns = turns_of(overview.table, device.id)
  hand_size + turns <= wanted_by(device)
    and wanted_by(device) <= hand_size + turns + Int(is_to_play(overview.table, device.id))
    and (turns == 0 or received_by(device) >= hand_size + turns)
}

// How many cards have been asked for from this seat.
pub spec fn requested(devices: [Device], overview: Overview, id: Int) -> Int {
  if 0 <= id < devices.size and overview.table.seats.has(id) { wanted_by(devices[id]) } else { 0 }
}

pub spec fn is_within_requests(devices: [Device], overview: Overview, holders: Holders) -> Bool {
  every id: DeviceId { share(holders, id) <= requested(devices, overview, id) }
}

pub spec fn is_fair_message(devices: [Device], overview: Overview, message: Message) -> Bool {
  if message.body is :draw(total) { total <= requested(devices, overview, message.from) }
}

// A move from a fair state, by a device that keeps count.
spec fn is_counted_move(now: State, id: DeviceId, heard: Message?, next: State) -> Bool {
  is_move(now, id, heard, next)
    and advances(now, next)
    and is_sound(next.devices, next.overview)
    and is_fair(now.devices, now.overview)
    and (if heard is some(message) { is_fair_message(now.devices, now.overview, message) })
    and keeps_count(now.devices[id], heard, next.devices[id])
}

spec fn requests_grow(now: State, next: State) -> Bool {
  every id: DeviceId {
    requested(now.devices, now.overview, id) <= requested(next.devices, next.overview, id)
  }
}

pub proof fn sent_is_fair(state: State, id: DeviceId, message: Message) {
  require is_sound(state.devices, state.overview)
  require id < state.devices.size, is_truthful(state.devices[id], message)
  claim is_fair_message(state.devices, state.overview, message)
}

proof fn draws_stay_counted(
  now: State,
  id: DeviceId,
  heard: Message?,
  next: State,
  other: DeviceId,
) {
  require is_counted_move(now, id, heard, next), other < now.devices.size
  claim has_one_draw_a_turn(next.overview, next.devices[other])

  before = now.devices[id]
  table = now.overview.table
  later = next.overview.table
  prove has_one_draw_a_turn(now.overview, now.devices[other])
  if before.news.table.turn() == id { turn_is_current(now, id) }
  if later.plays.size > table.plays.size {
    prove heard is none and before.news.table == table and later == next.devices[id].news.table
    prove later.plays == table.plays + [later.plays[table.plays.size]]

    // Only the player who discarded has had another turn.
    prove turns_of(later, other) == turns_of(table, other) + Int(other == id)
  }
}

// If one stock gives a player only cards that another does, it gives them no more.
proof fn share_is_within(part: Holders, whole: Holders, player: DeviceId) {
  require every card: Card {
    if part.get(card) == player { whole.get(card) == player }
  }

  claim share(part, player) <= share(whole, player)

  fewer = part.keys().filter(card => part.get(card) == player)
  more = whole.keys().filter(card => whole.get(card) == player)
  prove fewer.size == share(part, player) and more.size == share(whole, player)
  pigeonhole(fewer, card => card, more)
}

// A rebuilt stock counts only cards that had arrived, so a draw that hadn't is still owed.
proof fn rebuilt_stock_is_fair(
  now: State,
  id: DeviceId,
  heard: Message?,
  next: State,
  holders: Holders,
) {
  require is_counted_move(now, id, heard, next)
  require now.devices[id].role is not :dealing(_)
  require next.devices[id].role is :dealing(stock) and identical(stock.holders, holders)
  claim is_within_requests(now.devices, now.overview, holders)

  prove is_sound_device(now.devices, now.overview, now.devices[id])
  prove every card: Card {
    if holders.get(card) is some(holder) {
      holder < now.devices.size and has_received(now.devices[holder], card)
    }
  }

  prove every player: DeviceId {
    share(holders, player) <= share(now.overview.stock.holders, player)
  } by {
    share_is_within(holders, now.overview.stock.holders, player)
  }
}

pub proof fn move_is_fair(now: State, id: DeviceId, heard: Message?, next: State) {
  require is_counted_move(now, id, heard, next)
  claim requests_grow(now, next), is_fair(next.devices, next.overview)

  prove requests_grow(now, next)
  prove every other in 0..now.devices.size {
    has_one_draw_a_turn(next.overview, next.devices[other])
  } by {
    draws_stay_counted(now, id, heard, next, other)
  }

  if next.devices[id].role is :dealing(stock) {
    if now.devices[id].role is not :dealing(_) {
      rebuilt_stock_is_fair(now, id, heard, next, stock.holders)
    }

    prove is_within_requests(now.devices, now.overview, stock.holders)
  }
}

pub proof fn takes_only_what_was_dealt(cards: Set<Card>, holders: Holders, id: DeviceId) {
  require every card: Card {
    if cards.has(card) { holders.get(card) == id }
  }

  claim cards.size <= share(holders, id)

  dealt = holders.keys().filter(card => holders.get(card) == id)
  prove dealt.size == share(holders, id)
  pigeonhole(cards.keys(), card => card, dealt)
}

// Each of a player's turns took one card out of their hand, and nobody else's did.
pub proof fn hand_is_what_was_kept(player: Player, id: DeviceId, own: Table, table: Table) {
  require table.plays.all_distinct(play => play.card), leads_to(own, table)
  require every at, play in table.plays {
    (play.player == id) == player.received.has(play.card)
      and (play.player != id or at < own.plays.size)
  }

  claim player.received.keys().count(card => own.is_discarded(card)) == turns_of(table, id)

  gone = player.received.keys().filter(card => own.is_discarded(card))
  plays = table.plays.filter(play => play.player == id)
  prove every at, play in table.plays {
    if play.player == id { own.plays[at] == play and own.is_discarded(play.card) }
  }

  prove every play in table.plays { (play.player == id) == gone.has(play.card) }
  pigeonhole(plays, play => play.card, gone)
  pigeonhole(gone, card => card, plays.map(play => play.card))
}
