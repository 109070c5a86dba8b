// Why nobody gains or loses a draw, however often the dealer changes.
//
// A player asks for a total, which goes up by one in each of their turns. No dealer, past or
// present, has dealt them more than that, and they can't end the turn with less. A player who folds
// stays at the total that had reached them.
import ./cards { Card }
import ./counting { subset_is_no_larger }
import ./device { Device }
import ./game { DeviceId, Table, hand_size }
import ./history {
  extends, fits_history, is_in_step, is_move_with_history, table_still_fits, turn_lasts,
}
import ./invariant { is_sound, is_sound_device }
import ./messages { Message }
import ./player { Player }
import ./preservation { State, is_move, turn_is_current }
import ./round { Overview }
import ./steps {
  discards, has_folded, has_received, is_truthful, keeps_count, learns_table, received_by, resumes,
  wanted_by,
}
import ./stock { Holders, cards_of, share }
import ./tables { has_plays_of, is_to_play, leads_to, precedes, turns_of }

pub spec fn is_fair(devices: [Device], overview: Overview) -> Bool {
  is_within_requests(devices, overview, overview.stock.holders) and every device in devices {
    has_one_draw_a_turn(overview, device)
      and if device.role is :dealing(stock) { is_within_requests(devices, overview, stock.holders) }
  }
}

// Whether the player may have one more card than a hand.
pub spec fn may_hold_five(table: Table, id: DeviceId) -> Bool {
  is_to_play(table, id) or table.fifths.has(id)
}

pub spec fn has_one_draw_a_turn(overview: Overview, device: Device) -> Bool {
  turns = turns_of(overview.table, device.id)
  table = device.news.table
  hand_size + turns <= wanted_by(device)
    and wanted_by(device) <= hand_size + turns + Int(may_hold_five(table, device.id))
    and (turns == 0 or received_by(device) >= hand_size + turns)
    and if has_folded(device) {
      received_by(device) == wanted_by(device)
        and wanted_by(device) == hand_size + turns + Int(table.fifths.has(device.id))
    }
}

// How many cards have been asked for from this seat.
pub spec fn requested(devices: [Device], overview: Overview, id: Int) -> Int {
  if 0 <= id < devices.size and overview.table.seats.has(id) { wanted_by(devices[id]) } else { 0 }
}

pub spec fn is_within_requests(devices: [Device], overview: Overview, holders: Holders) -> Bool {
  every id: DeviceId {
    overview.table.folded.has(id) or share(holders, id) <= requested(devices, overview, id)
  }
}

pub spec fn is_fair_message(devices: [Device], overview: Overview, message: Message) -> Bool {
  if message.body is :draw(total) {
    overview.table.folded.has(message.from) or total <= requested(devices, overview, message.from)
  }
}

// Adds to `is_move_with_history` that the tables still fit it, that the draws were fair before the
// move, and that the device kept count of its own.
pub spec fn is_move_with_history_and_draws(
  now: State,
  id: DeviceId,
  heard: Message?,
  next: State,
) -> Bool {
  is_move_with_history(now, id, heard, next)
    and is_in_step(next.devices, next.overview)
    and extends(now.overview, next.overview)
    and is_fair(now.devices, now.overview)
    and (if heard is some(message) { is_fair_message(now.devices, now.overview, message) })
    and keeps_count(now.devices[id], heard, next.devices[id])
}

spec fn requests_grow(now: State, next: State) -> Bool {
  every id: DeviceId {
    next.overview.table.folded.has(id)
      or requested(now.devices, now.overview, id) <= requested(next.devices, next.overview, id)
  }
}

pub proof fn sent_is_fair(state: State, id: DeviceId, message: Message) {
  require is_sound(state.devices, state.overview)
  require id < state.devices.size, is_truthful(state.devices[id], message)
  claim is_fair_message(state.devices, state.overview, message)
}

// A player who is still in has had no more cards than they asked for.
pub proof fn has_no_more_than_asked(now: State, id: DeviceId) {
  require is_sound(now.devices, now.overview), is_fair(now.devices, now.overview)
  require id < now.devices.size, not has_folded(now.devices[id])
  claim received_by(now.devices[id]) <= wanted_by(now.devices[id])

  if now.devices[id].role is :player(player) {
    subset_is_no_larger(player.received.keys(), cards_of(now.overview.stock.holders, id))
  }
}

pub proof fn counts_own_turns(table: Table, later: Table, id: DeviceId) {
  require precedes(table, later), has_plays_of(table, later, id)
  claim turns_of(table, id) == turns_of(later, id)
}

pub proof fn knows_own_turns(now: State, id: DeviceId) {
  require is_sound(now.devices, now.overview), id < now.devices.size
  claim turns_of(now.devices[id].news.table, id) == turns_of(now.overview.table, id)

  counts_own_turns(now.devices[id].news.table, now.overview.table, id)
}

pub proof fn fifth_is_in_turn(now: State, id: DeviceId, heard: Message?, next: State) {
  require is_move(now, id, heard, next), is_fair(now.devices, now.overview)

  spec table = now.devices[id].news.table
  claim if heard is none
      and next.devices[id].news.table.fifths.has(id)
      and not table.fifths.has(id) {
    is_to_play(table, id)
  }

  knows_own_turns(now, id)
  if not has_folded(now.devices[id]) { has_no_more_than_asked(now, id) }
}

// Only a player who discards has had another turn.
proof fn turns_stay_counted(
  now: State,
  id: DeviceId,
  heard: Message?,
  next: State,
  other: DeviceId,
) {
  require is_move_with_history_and_draws(now, id, heard, next)

  spec has_played = heard is none and discards(now.devices[id], next.devices[id])
  claim turns_of(next.overview.table, other)
    == turns_of(now.overview.table, other) + Int(has_played and other == id)

  table = now.overview.table
  later = next.overview.table
  if has_played {
    turn_is_current(now, id)
    prove later.plays == table.plays + [later.plays[table.plays.size]]
  } else {
    prove later.plays == table.plays
  }
}

proof fn actor_stays_counted(now: State, id: DeviceId, heard: Message?, next: State) {
  require is_move_with_history_and_draws(now, id, heard, next)
  claim has_one_draw_a_turn(next.overview, next.devices[id])

  before = now.devices[id]
  after = next.devices[id]
  table = before.news.table
  prove has_one_draw_a_turn(now.overview, before)
  prove fits_history(now.overview, table) and fits_history(next.overview, after.news.table)
  turns_stay_counted(now, id, heard, next, id)
  knows_own_turns(now, id)
  if not has_folded(before) { has_no_more_than_asked(now, id) }
  if learns_table(before.news, heard, after.news) {
    prove has_folded(after) == has_folded(before)
    if is_to_play(table, id) {
      turn_is_current(now, id)
      table_still_fits(now.overview, next.overview, table)
      turn_lasts(next.overview, table, after.news.table, id)
    }
  }
}

// A rebuilt stock counts only cards that had arrived, so a draw that hadn't is still owed.
proof fn rebuilt_stock_is_fair(
  now: State,
  id: DeviceId,
  heard: Message?,
  next: State,
  holders: Holders,
) {
  require is_move_with_history_and_draws(now, id, heard, next)
  require now.devices[id].role is not :dealing(_)
  require next.devices[id].role is :dealing(stock) and identical(stock.holders, holders)
  claim is_within_requests(now.devices, now.overview, holders)

  prove is_sound_device(now.devices, now.overview, now.devices[id])
  prove resumes(now.devices[id], heard, next.devices[id], holders)
  prove every card: Card {
    if holders.get(card) is some(holder) {
      holder < now.devices.size and has_received(now.devices[holder], card)
    }
  }

  prove every player: DeviceId {
    share(holders, player) <= share(now.overview.stock.holders, player)
  } by {
    subset_is_no_larger(cards_of(holders, player), cards_of(now.overview.stock.holders, player))
  }
}

pub proof fn move_is_fair(now: State, id: DeviceId, heard: Message?, next: State) {
  require is_move_with_history_and_draws(now, id, heard, next)
  claim requests_grow(now, next), is_fair(next.devices, next.overview)

  prove requests_grow(now, next)
  prove every other in 0..now.devices.size {
    has_one_draw_a_turn(next.overview, next.devices[other])
  } by {
    turns_stay_counted(now, id, heard, next, other)
    actor_stays_counted(now, id, heard, next)
  }

  if next.devices[id].role is :dealing(stock) {
    if now.devices[id].role is not :dealing(_) {
      rebuilt_stock_is_fair(now, id, heard, next, stock.holders)
    }

    prove is_within_requests(now.devices, now.overview, stock.holders)
  }
}

// Each of a player's turns took one card out of their hand, and nobody else's did.
pub proof fn hand_is_what_was_kept(player: Player, id: DeviceId, own: Table, table: Table) {
  require table.plays.all_distinct(play => play.card), leads_to(own, table)
  require every at, play in table.plays {
    (play.player == id) == player.received.has(play.card)
      and (play.player != id or at < own.plays.size)
  }

  claim player.received.keys().count(card => own.is_discarded(card)) == turns_of(table, id)

  gone = player.received.keys().filter(card => own.is_discarded(card))
  plays = table.plays.filter(play => play.player == id)
  prove every at, play in table.plays {
    if play.player == id { own.plays[at] == play and own.is_discarded(play.card) }
  }

  prove every play in table.plays { (play.player == id) == gone.has(play.card) }
  pigeonhole(plays, play => play.card, gone)
  pigeonhole(gone, card => card, plays.map(play => play.card))
}
