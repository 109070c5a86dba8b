// Why no dealer, even one who has been replaced, is asked for more cards than its pile has.
//
// The requests from all the seats add up to no more than a deck, and a dealer has dealt nobody more
// than they asked for. So its pile covers all that's still to be dealt.
import ./cards { deck_size }
import ./device { Device }
import ./draws { has_one_draw_a_turn, is_fair, is_fair_message, is_within_requests, requested }
import ./game { DeviceId, hand_size }
import ./invariant { is_sound }
import ./messages { Message }
import ./preservation { State }
import ./round { Overview }
import ./steps { can_serve, is_to_play, turns_of }
import ./stock { Stock, share }

proof fn counts_add_up<T: Exact>(items: [T], owner: fn(T) -> Int, people: Int) {
  require people >= 0
  decreases people
  claim range_list(0, people).sum(id => items.count(item => owner(item) == id))
    == items.count(item => 0 <= owner(item) < people)

  if people > 0 { counts_add_up(items, owner, people - 1) }
}

proof fn one_gap_is_within_all(people: Int, low: fn(Int) -> Int, high: fn(Int) -> Int, one: Int) {
  require 0 <= one < people, every id in 0..people { low(id) <= high(id) }
  decreases people
  claim high(one) - low(one) <= range_list(0, people).sum(high) - range_list(0, people).sum(low)

  if one < people - 1 { one_gap_is_within_all(people - 1, low, high, one) }
}

proof fn requests_so_far(devices: [Device], overview: Overview, people: Int) {
  require is_sound(devices, overview), is_fair(devices, overview), 0 <= people <= devices.size
  decreases people

  spec table = overview.table
  claim range_list(0, people).sum(id => requested(devices, overview, id))
    <= table.seats.count(seat => seat < people) * hand_size
      + table.plays.count(play => play.player < people)
      + Int(table.turn() is some(id) and id < people and is_to_play(table, id))

  if people > 0 {
    id = people - 1
    requests_so_far(devices, overview, id)
    prove has_one_draw_a_turn(overview, devices[id])
    prove table.seats.count(seat => seat < people)
      == table.seats.count(seat => seat < id) + table.seats.count(seat => seat == id)
    prove table.plays.count(play => play.player < people)
      == table.plays.count(play => play.player < id) + turns_of(table, id)
  }
}

proof fn stock_is_a_deck(stock: Stock) {
  claim stock.pile.size + stock.holders.size >= deck_size

  cards = stock.pile + stock.holders.keys()
  pigeonhole(range_list(0, deck_size), card => card, cards.map(card => Int(card)))
}

proof fn stock_covers(devices: [Device], overview: Overview, stock: Stock, player: DeviceId) {
  require is_sound(devices, overview), is_fair(devices, overview)
  require is_within_requests(devices, overview, stock.holders), player < devices.size
  claim stock.can_supply(player, requested(devices, overview, player))

  ids = range_list(0, devices.size)
  owners = stock.holders.values()
  requests_so_far(devices, overview, devices.size)
  prove ids.sum(id => requested(devices, overview, id)) <= deck_size
  stock_is_a_deck(stock)
  counts_add_up(owners, owner => owner, devices.size)
  prove every owner in owners { share(stock.holders, owner) > 0 and owner < devices.size }
  prove ids.sum(id => share(stock.holders, id)) == stock.holders.size
  one_gap_is_within_all(
    devices.size,
    id => share(stock.holders, id),
    id => requested(devices, overview, id),
    player,
  )
}

pub proof fn pile_is_enough(now: State, id: DeviceId, heard: Message?) {
  require is_sound(now.devices, now.overview), is_fair(now.devices, now.overview)
  require now.devices.size <= Size.max_items()
  require if heard is some(message) { is_fair_message(now.devices, now.overview, message) }
  claim if id < now.devices.size and heard is some(message) { can_serve(now.devices[id], message) }

  if id < now.devices.size
      and now.devices[id].role is :dealing(stock)
      and heard is some(message)
      and message.from < now.devices.size {
    stock_covers(now.devices, now.overview, stock, message.from)
  }
}
