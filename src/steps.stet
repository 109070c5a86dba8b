// What one step of a device may do, leaving out timers and screens. Each of Device's methods is
// proved to keep to this, and it's all that the proof about a whole round knows of them.
import ./cards { Card, deck_size }
import ./device { Device, Records }
import ./game { DeviceId, Table, hand_size }
import ./messages { Message, News, Term }
import ./notices { Notice }
import ./stock { Holders, share }

pub spec fn is_later(a: Term, b: Term) -> Bool {
  a.number > b.number or (a.number == b.number and a.dealer > b.dealer)
}

pub spec fn is_player(device: Device) -> Bool { device.role is :player(_) }

// A host is a device that has dealt, or has called for the hands.
pub spec fn is_host(device: Device) -> Bool {
  device.role is :collecting(_) | :dealing(_) | :retired
}

pub spec fn has_received(device: Device, card: Card) -> Bool {
  device.role is :player(player) and player.received.has(card)
}

pub spec fn knows_newcomer(device: Device, newcomer: DeviceId) -> Bool {
  device.role is :player(player) and player.newcomers.has(newcomer)
}

// How a device begins a round.
pub spec fn is_fresh(device: Device, news: News) -> Bool {
  device.news == news
    and if device.id == news.term.dealer {
      device.role is :dealing(stock) and stock.holders.size == 0
    } else if news.table.seats.has(device.id) {
      device.role is :player(player)
        and player.received.size == 0
        and player.newcomers.size == 0
        and player.wanted == hand_size
    } else {
      device.role is :idle
    }
}

// What a device knows once it has read the news in a message.
pub spec fn learned(own: News, heard: Message?) -> News {
  message = heard else return own
  theirs = message.news
  is_newer = is_later(theirs.term, own.term) or (theirs.term == own.term and not theirs.is_paused)
  News {
    term: if is_newer { theirs.term } else { own.term },
    is_paused: if is_newer { theirs.is_paused } else { own.is_paused },
    table: if theirs.table.plays.size > own.table.plays.size { theirs.table } else { own.table },
  }
}

pub spec fn is_step(before: Device, heard: Message?, after: Device) -> Bool {
  after.id == before.id and match after.role {
    :idle => before.role is :idle and after.news == learned(before.news, heard)
    :retired => is_host(before) and after.news == learned(before.news, heard)
    :player(_) => plays_on(before, heard, after) or (heard is none and discards(before, after))
    :collecting(records) => takes_over(before, heard, after, records)
      or (collects(before, heard, records.holders, records.heard)
        and after.news == learned(before.news, heard))
    :dealing(stock) =>
      deals_on(before, heard, after, stock.holders) or resumes(before, heard, after, stock.holders)
  }
}

// A player may gain cards, but only from a message of the current term, and only once seated.
pub spec fn plays_on(before: Device, heard: Message?, after: Device) -> Bool {
  not is_host(before)
    and after.news == learned(before.news, heard)
    and (every card: Card {
      has_received(after, card) == (has_received(before, card) or brings(heard, after, card))
    })
    and every newcomer: DeviceId {
      if knows_newcomer(after, newcomer) {
        knows_newcomer(before, newcomer)
          or (heard is some(message) and message.body is :join and message.from == newcomer)
      }
    }
}

pub spec fn brings(heard: Message?, device: Device, card: Card) -> Bool {
  heard is some(message)
    and message.body is :cards(to, cards)
    and to == device.id
    and message.news.term == device.news.term
    and device.news.table.seats.has(device.id)
    and cards.has(card)
}

pub spec fn discards(before: Device, after: Device) -> Bool {
  table = before.news.table
  next = after.news.table
  identical(after.role, before.role)
    and after.news.term == before.news.term
    and not before.news.is_paused
    and not after.news.is_paused
    and table.turn() == before.id
    and next.plays.size == table.plays.size + 1
    and (every at, play in table.plays { next.plays[at] == play })
    and next.plays[table.plays.size].player == before.id
    and has_received(before, next.plays[table.plays.size].card)
    and (every play in table.plays { play.card != next.plays[table.plays.size].card })
    and (every seat in table.seats { next.seats.has(seat) })
    and every seat in next.seats { table.seats.has(seat) or knows_newcomer(before, seat) }
}

pub spec fn takes_over(before: Device, heard: Message?, after: Device, records: Records) -> Bool {
  news = learned(before.news, heard)
  not is_player(before)
    and after.news.term.dealer == before.id
    and is_later(after.news.term, news.term)
    and after.news.is_paused
    and after.news.table == news.table
    and records.heard.size == 0
    and records.holders.size == 0
}

// The hand record in this message, if the device is collecting and is to add it.
pub spec fn is_new_record(before: Device, heard: Message?) -> Bool {
  before.role is :collecting(records)
    and heard is some(message)
    and message.body is :hand(_, _)
    and message.news.term == before.news.term
    and not records.heard.has(message.from)
}

// Whose record a successor has, once it has read the message.
pub spec fn has_heard(before: Device, heard: Message?, player: DeviceId) -> Bool {
  before.role is :collecting(records)
    and (records.heard.has(player)
      or (is_new_record(before, heard) and heard is some(message) and message.from == player))
}

// Who holds the card, by those records.
pub spec fn recorded_holder(before: Device, heard: Message?, card: Card) -> DeviceId? {
  :collecting(records) = before.role else return none
  if is_new_record(before, heard) and heard is some(message) and message.body is :hand(cards, _) {
    if cards.has(card) { return message.from }
  }

  records.holders.get(card)
}

pub spec fn collects(
  before: Device,
  heard: Message?,
  holders: Holders,
  players: [DeviceId],
) -> Bool {
  before.role is :collecting(_)
    and learned(before.news, heard).term == before.news.term
    and (every player: DeviceId { players.has(player) == has_heard(before, heard, player) })
    and every card: Card { holders.get(card) == recorded_holder(before, heard, card) }
}

// A successor begins to deal only with a record from every seat that it knows of.
pub spec fn resumes(before: Device, heard: Message?, after: Device, holders: Holders) -> Bool {
  before.role is :collecting(_)
    and learned(before.news, heard).term == before.news.term
    and after.news.term == before.news.term
    and after.news.table == learned(before.news, heard).table
    and (every seat in after.news.table.seats { has_heard(before, heard, seat) })
    and every card: Card { holders.get(card) == recorded_holder(before, heard, card) }
}

// A dealer takes no card back, and deals only to a player who asks.
pub spec fn deals_on(before: Device, heard: Message?, after: Device, holders: Holders) -> Bool {
  before.role is :dealing(stock)
    and after.news == learned(before.news, heard)
    and after.news.term == before.news.term
    and every card: Card {
      holders.get(card) == stock.holders.get(card)
        or (not stock.holders.has(card)
          and heard is some(message)
          and message.body is :draw(_)
          and holders.get(card) == message.from)
    }
}

pub spec fn turns_of(table: Table, player: Int) -> Int {
  table.plays.count(play => play.player == player)
}

// Whether it's the player's turn, in a round that isn't over.
pub spec fn is_to_play(table: Table, player: Int) -> Bool {
  table.turn() == player
    and table.winner is none
    and table.seats.size * hand_size + table.plays.size != deck_size
}

// How many cards the device has asked for, or would begin by asking for.
pub spec fn wanted_by(device: Device) -> Int {
  if device.role is :player(player) { player.wanted } else { hand_size }
}

pub spec fn received_by(device: Device) -> Int {
  if device.role is :player(player) { player.received.size } else { 0 }
}

// A player asks for one more card in each turn, and ends the turn only once it has arrived. A
// dealer deals no more than it's asked for.
pub spec fn keeps_count(before: Device, heard: Message?, after: Device) -> Bool {
  table = before.news.table
  has_drawn = wanted_by(before) > hand_size + turns_of(table, before.id)
  received_by(after) >= received_by(before)
    and (wanted_by(after) == wanted_by(before)
      or (wanted_by(after) == wanted_by(before) + 1
        and is_to_play(table, before.id)
        and not has_drawn))
    and (if heard is none and after.news.table.plays.size > table.plays.size {
      is_to_play(table, before.id) and has_drawn and received_by(before) >= wanted_by(before)
    })
    and if before.role is :dealing(earlier) and after.role is :dealing(stock) {
      every player: DeviceId {
        share(stock.holders, player) <= max(share(earlier.holders, player), asked_in(heard, player))
      }
    }
}

pub spec fn asked_in(heard: Message?, player: DeviceId) -> Int {
  if heard is some(message) and message.from == player and message.body is :draw(total) {
    total
  } else {
    0
  }
}

// A dealer's pile has the cards that this message asks for.
pub spec fn can_serve(device: Device, message: Message) -> Bool {
  if device.role is :dealing(stock) and message.body is :draw(total) {
    stock.can_supply(message.from, total)
  }
}

// A message tells the truth about its sender, as it is after the step.
pub spec fn is_truthful(sender: Device, sent: Message?) -> Bool {
  message = sent else return true
  message.from == sender.id and message.news == sender.news and match message.body {
    :beat | :play | :alarm | :call => true
    :join => is_player(sender)
    :draw(total) => sender.role is :player(player)
      and total == player.wanted
      and sender.news.table.seats.has(sender.id)
    :hand(cards, _) => is_player(sender)
      and every card: Card { cards.has(card) == has_received(sender, card) }
    :cards(to, cards) => sender.role is :dealing(stock)
      and every card in cards { stock.holders.get(card) == to }
  }
}

pub spec fn adds_record(before: Holders, player: DeviceId, cards: [Card], after: Holders) -> Bool {
  every card: Card {
    after.get(card) == if cards.has(card) { some(player) } else { before.get(card) }
  }
}

// A device that isn't a host shows no cards but its own and the discards.
pub spec fn may_show(device: Device, notice: Notice) -> Bool {
  match notice {
    :dealt(_, _) | :record(_, _, _) => is_host(device)
    :received(cards, hand) => (every card in cards { has_received(device, card) })
      and every card in hand { has_received(device, card) }
    :played(play) => device.news.table.plays.has(play)
    :asked_to_draw | :asked_to_join | :seated(_) | :turn(_) | :won(_) | :pile_ran_out => true
    :silent(_) | :took_over(_) | :paused(_) | :waiting_for(_) | :reshuffled(_) => true
    :resumed(_) | :retired | :dropped_cards(_) | :folded(_) | :all_folded => true
  }
}

pub spec fn is_discreet(device: Device, before: [Notice], after: [Notice]) -> Bool {
  every at, notice in after {
    (at < before.size and notice == before[at]) or may_show(device, notice)
  }
}
