// Why no dealer, even one who has been replaced, is asked for more cards than its pile has.
//
// A table allows each seat so many cards, and those add up to no more than a deck. A dealer's table
// allows all that it has dealt and all that it's asked for, so its pile covers the difference. A
// fold may lower its player's allowance, but the dealer takes that card back as it hears.
import ./cards { Card, deck_size }
import ./counting { counts_add_up, one_gap_is_within_all, subset_is_no_larger }
import ./device { Device }
import ./draws {
  counts_own_turns, has_no_more_than_asked, has_one_draw_a_turn, is_move_with_history_and_draws,
  is_fair, knows_own_turns, may_hold_five,
}
import ./game { DeviceId, Table, hand_size }
import ./history { fits_history, is_in_step, is_update, merge_fits, turn_lasts, update_follows }
import ./invariant { is_sound, is_sound_device, is_sound_message, is_sound_seal }
import ./messages { Message, News }
import ./preservation { State }
import ./round { Overview }
import ./steps {
  can_serve, deals_no_more, has_folded, has_received, is_new_record, is_truthful, learns_table,
  news_in, recorded_holder, resumes,
}
import ./stock { Holders, Stock, cards_of, share }
import ./tables { cards_used, is_to_play, turns_of }

// How many cards the player may have been dealt, by this table.
spec fn allowance(table: Table, id: Int) -> Int {
  if id < 0 or id > Size.largest() or not table.seats.has(id) { return 0 }
  hand_size + turns_of(table, id) + Int(may_hold_five(table, id))
}

spec fn allows(table: Table, holders: Holders) -> Bool {
  every id: DeviceId { share(holders, id) <= allowance(table, id) }
}

pub spec fn is_supplied(devices: [Device]) -> Bool {
  every device in devices {
    table = device.news.table
    match device.role {
      :dealing(stock) => allows(table, stock.holders)
      :collecting(records) => every id: DeviceId {
        table.folded.has(id) or share(records.holders, id) <= allowance(table, id)
      }
      :idle | :player(_) | :retired => true
    }
  }
}

pub spec fn is_allowed(message: Message) -> Bool {
  limit = allowance(message.news.table, message.from)
  match message.body {
    :draw(total) => total <= limit
    :hand(cards, _) => cards.size <= limit
    :beat | :cards(_, _) | :play | :join | :alarm | :call => true
  }
}

pub proof fn sent_is_allowed(state: State, id: DeviceId, message: Message) {
  require is_sound(state.devices, state.overview), is_fair(state.devices, state.overview)
  require id < state.devices.size, is_truthful(state.devices[id], message)
  claim is_allowed(message)

  knows_own_turns(state, id)
  if not has_folded(state.devices[id]) { has_no_more_than_asked(state, id) }
}

// Only hearing of a player's fold can lower their allowance.
proof fn allowance_grows(overview: Overview, table: Table, later: Table, id: DeviceId) {
  require is_update(overview, table, later), table.folded.has(id) == later.folded.has(id)
  claim allowance(table, id) <= allowance(later, id)

  update_follows(overview, table, later)
  rest = later.plays[table.plays.size..]
  prove later.plays == table.plays + rest
  if is_to_play(table, id) { turn_lasts(overview, table, later, id) }
}

proof fn allowances_so_far(table: Table, people: Int) {
  require 0 <= people <= Size.largest()
  decreases people
  claim range_list(0, people).sum(id => allowance(table, id))
    <= table.seats.count(seat => seat < people) * hand_size
      + table.plays.count(play => play.player < people)
      + table.fifths.keys().count(seat => seat < people)
      + Int(any seat in table.seats { seat < people and is_to_play(table, seat) })

  if people > 0 {
    id = people - 1
    fifths = table.fifths.keys()
    allowances_so_far(table, id)
    prove table.seats.count(seat => seat < people)
      == table.seats.count(seat => seat < id) + table.seats.count(seat => seat == id)
    prove table.plays.count(play => play.player < people)
      == table.plays.count(play => play.player < id) + turns_of(table, id)
    prove fifths.count(seat => seat < people)
      == fifths.count(seat => seat < id) + fifths.count(seat => seat == id)
  }
}

proof fn stock_is_a_deck(stock: Stock) {
  claim stock.pile.size + stock.holders.size >= deck_size

  cards = stock.pile + stock.holders.keys()
  pigeonhole(range_list(0, deck_size), card => card, cards.map(card => Int(card)))
}

proof fn stock_covers(table: Table, people: Size, stock: Stock, player: DeviceId) {
  require cards_used(table) <= deck_size, every seat in table.seats { seat < people }
  require allows(table, stock.holders), player < people
  claim stock.can_supply(player, allowance(table, player))

  ids = range_list(0, people)
  owners = stock.holders.values()
  allowances_so_far(table, people)
  prove ids.sum(id => allowance(table, id)) <= deck_size
  stock_is_a_deck(stock)
  counts_add_up(owners, owner => owner, people)
  prove every owner in owners { share(stock.holders, owner) > 0 and owner < people }
  prove ids.sum(id => share(stock.holders, id)) == stock.holders.size
  one_gap_is_within_all(people, id => share(stock.holders, id), id => allowance(table, id), player)
}

// In a state that keeps every rule so far, a device reads a message and comes to know this news.
spec fn is_informed(now: State, id: DeviceId, heard: Message?, news: News) -> Bool {
  id < now.devices.size
    and is_sound(now.devices, now.overview)
    and is_in_step(now.devices, now.overview)
    and is_fair(now.devices, now.overview)
    and is_supplied(now.devices)
    and (if heard is some(message) {
      is_sound_message(now.devices, now.overview, message)
        and fits_history(now.overview, message.news.table)
        and is_allowed(message)
    })
    and learns_table(now.devices[id].news, heard, news)
}

proof fn informed_is_an_update(now: State, id: DeviceId, heard: Message?, news: News) {
  require is_informed(now, id, heard, news)

  spec own = now.devices[id].news
  claim is_update(now.overview, own.table, news.table)
  claim is_update(now.overview, news_in(heard, own).table, news.table)
  claim is_sound_seal(now.devices, news)

  prove is_sound_device(now.devices, now.overview, now.devices[id])
  merge_fits(now.overview, own.table, news_in(heard, own).table, news.table)
}

// Cards that have reached a player are allowed by any table that knows of their fold.
proof fn folded_hand_is_allowed(now: State, table: Table, holders: Holders, player: DeviceId) {
  require is_sound(now.devices, now.overview), is_fair(now.devices, now.overview)
  require is_in_step(now.devices, now.overview), fits_history(now.overview, table)
  require table.folded.has(player), player < now.devices.size
  require every card: Card {
    if holders.get(card) == player { has_received(now.devices[player], card) }
  }

  claim share(holders, player) <= allowance(table, player)

  device = now.devices[player]
  prove has_one_draw_a_turn(now.overview, device) and fits_history(now.overview, device.news.table)
  counts_own_turns(table, now.overview.table, player)
  if device.role is :player(own) {
    subset_is_no_larger(cards_of(holders, player), own.received.keys())
  }
}

proof fn dealers_share_is_allowed(
  now: State,
  id: DeviceId,
  heard: Message?,
  news: News,
  holders: Holders,
  player: DeviceId,
) {
  require is_informed(now, id, heard, news), now.devices[id].role is :dealing(_)
  require deals_no_more(now.devices[id], heard, news, holders)
  claim share(holders, player) <= allowance(news.table, player)

  own = now.devices[id].news
  informed_is_an_update(now, id, heard, news)
  if news.table.folded.has(player) and not own.table.folded.has(player) {
    folded_hand_is_allowed(now, news.table, holders, player)
  } else {
    allowance_grows(now.overview, own.table, news.table, player)

    // A request is allowed by its sender's table, which the dealer has just merged into its own.
    if not news.table.folded.has(player) {
      allowance_grows(now.overview, news_in(heard, own).table, news.table, player)
    }
  }
}

proof fn recorded_share_is_allowed(
  now: State,
  id: DeviceId,
  heard: Message?,
  news: News,
  holders: Holders,
  player: DeviceId,
) {
  require is_informed(now, id, heard, news), now.devices[id].role is :collecting(_)
  require not news.table.folded.has(player),
    every card: Card {
      if holders.get(card) == player { recorded_holder(now.devices[id], heard, card) == player }
    }

  claim share(holders, player) <= allowance(news.table, player)

  before = now.devices[id]
  informed_is_an_update(now, id, heard, news)
  if is_new_record(before, heard)
      and heard is some(message)
      and message.from == player
      and message.body is :hand(cards, _) {
    subset_is_no_larger(cards_of(holders, player), cards)
    allowance_grows(now.overview, message.news.table, news.table, player)
  } else if before.role is :collecting(records) {
    subset_is_no_larger(cards_of(holders, player), cards_of(records.holders, player))
  }
}

proof fn rebuilt_share_is_allowed(
  now: State,
  id: DeviceId,
  heard: Message?,
  after: Device,
  holders: Holders,
  player: DeviceId,
) {
  require is_informed(now, id, heard, after.news), resumes(now.devices[id], heard, after, holders)
  claim share(holders, player) <= allowance(after.news.table, player)

  informed_is_an_update(now, id, heard, after.news)
  if after.news.table.folded.has(player) {
    folded_hand_is_allowed(now, after.news.table, holders, player)
  } else {
    recorded_share_is_allowed(now, id, heard, after.news, holders, player)
  }
}

proof fn request_is_covered(now: State, id: DeviceId, message: Message, news: News, stock: Stock) {
  require is_informed(now, id, message, news), now.devices.size <= Size.max_items()
  require now.devices[id].role is :dealing(_), not news.table.folded.has(message.from)
  require deals_no_more(now.devices[id], message, news, stock.holders)
  claim if message.body is :draw(total) { stock.can_supply(message.from, total) }

  informed_is_an_update(now, id, message, news)
  prove every player: DeviceId {
    share(stock.holders, player) <= allowance(news.table, player)
  } by {
    dealers_share_is_allowed(now, id, message, news, stock.holders, player)
  }

  update_follows(now.overview, news.table, now.overview.table)
  allowance_grows(now.overview, message.news.table, news.table, message.from)
  if message.body is :draw(_) {
    stock_covers(news.table, now.devices.size, stock, message.from)
  }
}

pub proof fn pile_is_enough(now: State, id: DeviceId, heard: Message?) {
  require is_sound(now.devices, now.overview), is_in_step(now.devices, now.overview)
  require is_fair(now.devices, now.overview), is_supplied(now.devices)
  require now.devices.size <= Size.max_items()
  require if heard is some(message) {
    is_sound_message(now.devices, now.overview, message)
      and fits_history(now.overview, message.news.table)
      and is_allowed(message)
  }

  claim if id < now.devices.size and heard is some(message) { can_serve(now.devices[id], message) }

  if id < now.devices.size
      and now.devices[id].role is :dealing(_)
      and heard is some(message)
      and message.body is :draw(total) {
    prove every news: News {
      every stock: Stock {
        if learns_table(now.devices[id].news, message, news)
            and deals_no_more(now.devices[id], message, news, stock.holders)
            and not news.table.folded.has(message.from) {
          stock.can_supply(message.from, total)
        }
      }
    } by {
      request_is_covered(now, id, message, news, stock)
    }
  }
}

pub proof fn move_is_supplied(now: State, id: DeviceId, heard: Message?, next: State) {
  require is_move_with_history_and_draws(now, id, heard, next), is_supplied(now.devices)
  require if heard is some(message) { is_allowed(message) }
  claim is_supplied(next.devices)

  news = next.devices[id].news
  if next.devices[id].role is :dealing(stock) {
    prove every player: DeviceId {
      share(stock.holders, player) <= allowance(news.table, player)
    } by {
      if now.devices[id].role is :dealing(_) {
        dealers_share_is_allowed(now, id, heard, news, stock.holders, player)
      } else {
        rebuilt_share_is_allowed(now, id, heard, next.devices[id], stock.holders, player)
      }
    }
  }

  if next.devices[id].role is :collecting(records) and records.holders.size > 0 {
    prove every player: DeviceId {
      if not news.table.folded.has(player) {
        share(records.holders, player) <= allowance(news.table, player)
      }
    } by {
      recorded_share_is_allowed(now, id, heard, news, records.holders, player)
    }
  }
}
