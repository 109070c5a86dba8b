// What one step of a device may do, leaving out timers and screens. Each of Device's methods is
// proved to keep to this, and it's all that the proof about a whole round knows of them.
import ./cards { Card, deck_size }
import ./device { Device, Records }
import ./game { DeviceId, hand_size }
import ./messages { Message, News, Term }
import ./stock { Holders, Stock, share }
import ./tables { cards_used, has_same_plays, is_last_in, is_merge, is_to_play, turns_of }

pub spec fn is_later(a: Term, b: Term) -> Bool {
  a.number > b.number or (a.number == b.number and a.dealer > b.dealer)
}

pub spec fn is_player(device: Device) -> Bool { device.role is :player(_) }

// A host is a device that has dealt, or has called for the hands.
pub spec fn is_host(device: Device) -> Bool {
  device.role is :collecting(_) | :dealing(_) | :retired
}

pub spec fn has_received(device: Device, card: Card) -> Bool {
  device.role is :player(player) and player.received.has(card)
}

pub spec fn knows_newcomer(device: Device, newcomer: DeviceId) -> Bool {
  device.role is :player(player) and player.newcomers.has(newcomer)
}

pub spec fn has_folded(device: Device) -> Bool { device.news.table.folded.has(device.id) }

// How a device begins a round.
pub spec fn is_fresh(device: Device, news: News) -> Bool {
  identical(device.news, news)
    and if device.id == news.term.dealer {
      device.role is :dealing(stock) and stock.holders.size == 0
    } else if news.table.seats.has(device.id) {
      device.role is :player(player)
        and player.received.size == 0
        and player.newcomers.size == 0
        and player.wanted == hand_size
    } else {
      device.role is :idle
    }
}

// With no message, a device goes by its own news.
pub spec fn news_in(heard: Message?, own: News) -> News {
  if heard is some(message) { message.news } else { own }
}

// Whichever news has the newer word on who deals.
pub spec fn newer(own: News, heard: Message?) -> News {
  theirs = news_in(heard, own)
  is_newer = is_later(theirs.term, own.term) or (theirs.term == own.term and not theirs.is_paused)
  if is_newer { theirs } else { own }
}

// What a device knows of the cards once it has read the news in a message.
pub spec fn learns_table(own: News, heard: Message?, news: News) -> Bool {
  theirs = news_in(heard, own)
  is_merge(own.table, theirs.table, news.table) and every card: Card {
    news.sealed.get(card) == (theirs.sealed.get(card) else own.sealed.get(card))
  }
}

pub spec fn learns(own: News, heard: Message?, news: News) -> Bool {
  learns_table(own, heard, news)
    and news.term == newer(own, heard).term
    and news.is_paused == newer(own, heard).is_paused
}

pub spec fn is_step(before: Device, heard: Message?, after: Device) -> Bool {
  after.id == before.id and match after.role {
    :idle => before.role is :idle and learns(before.news, heard, after.news)
    :retired => is_host(before) and learns(before.news, heard, after.news)
    :player(_) => plays_on(before, heard, after)
      or (heard is none and (discards(before, after) or folds(before, after)))
    :collecting(records) => takes_over(before, heard, after, records)
      or (collects(before, heard, records.holders, records.heard)
        and learns(before.news, heard, after.news))
    :dealing(stock) =>
      deals_on(before, heard, after, stock.holders) or resumes(before, heard, after, stock.holders)
  }
}

// A player may gain cards, but only from a message of the current term, and only between
// taking a seat and folding.
pub spec fn plays_on(before: Device, heard: Message?, after: Device) -> Bool {
  not is_host(before)
    and learns(before.news, heard, after.news)
    and (every card: Card {
      has_received(after, card) == (has_received(before, card) or brings(heard, after, card))
    })
    and every newcomer: DeviceId {
      if knows_newcomer(after, newcomer) {
        knows_newcomer(before, newcomer)
          or (heard is some(message) and message.body is :join and message.from == newcomer)
      }
    }
}

pub spec fn brings(heard: Message?, device: Device, card: Card) -> Bool {
  heard is some(message)
    and message.body is :cards(to, cards)
    and to == device.id
    and message.news.term == device.news.term
    and device.news.table.seats.has(device.id)
    and not has_folded(device)
    and cards.has(card)
}

pub spec fn discards(before: Device, after: Device) -> Bool {
  table = before.news.table
  next = after.news.table
  identical(after.role, before.role)
    and after.news.term == before.news.term
    and not before.news.is_paused
    and not after.news.is_paused
    and identical(after.news.sealed, before.news.sealed)
    and identical(next.folded, table.folded)
    and identical(next.fifths, table.fifths)
    and is_to_play(table, before.id)
    and next.plays.size == table.plays.size + 1
    and (every at, play in table.plays { next.plays[at] == play })
    and next.plays[table.plays.size].player == before.id
    and has_received(before, next.plays[table.plays.size].card)
    and (every play in table.plays { play.card != next.plays[table.plays.size].card })
    and (every seat in table.seats { next.seats.has(seat) })
    and next.seats.size >= table.seats.size
    and cards_used(next) <= deck_size
    and every seat in next.seats { table.seats.has(seat) or knows_newcomer(before, seat) }
}

// A fold seals just the cards that had reached its player.
pub spec fn folds(before: Device, after: Device) -> Bool {
  table = before.news.table
  next = after.news.table
  has_fifth = received_by(before) > hand_size + turns_of(table, before.id)
  before.role is :player(player)
    and after.role is :player(folded)
    and identical(folded.received, player.received)
    and folded.newcomers == player.newcomers
    and after.news.term == before.news.term
    and after.news.is_paused == before.news.is_paused
    and table.seats.has(before.id)
    and not has_folded(before)
    and has_same_plays(next, table)
    and (every id: DeviceId {
      next.folded.has(id) == (table.folded.has(id) or id == before.id)
    })
    and (every id: DeviceId {
      next.fifths.has(id) == (table.fifths.has(id) or (id == before.id and has_fifth))
    })
    and every card: Card {
      after.news.sealed.get(card)
        == if has_received(before, card) { some(before.id) } else { before.news.sealed.get(card) }
    }
}

pub spec fn takes_over(before: Device, heard: Message?, after: Device, records: Records) -> Bool {
  not is_player(before)
    and after.news.term.dealer == before.id
    and is_later(after.news.term, newer(before.news, heard).term)
    and after.news.is_paused
    and learns_table(before.news, heard, after.news)
    and records.heard.size == 0
    and records.holders.size == 0
}

// The hand record in this message, if the device is collecting and is to add it.
pub spec fn is_new_record(before: Device, heard: Message?) -> Bool {
  before.role is :collecting(records)
    and heard is some(message)
    and message.body is :hand(_, _)
    and message.news.term == before.news.term
    and not records.heard.has(message.from)
    and not before.news.table.folded.has(message.from)
    and not message.news.table.folded.has(message.from)
}

// Whose record a successor has, once it has read the message.
pub spec fn has_heard(before: Device, heard: Message?, player: DeviceId) -> Bool {
  before.role is :collecting(records)
    and (records.heard.has(player)
      or (is_new_record(before, heard) and heard is some(message) and message.from == player))
}

// Who holds the card, by those records.
pub spec fn recorded_holder(before: Device, heard: Message?, card: Card) -> DeviceId? {
  :collecting(records) = before.role else return none
  if is_new_record(before, heard) and heard is some(message) and message.body is :hand(cards, _) {
    if cards.has(card) { return message.from }
  }

  records.holders.get(card)
}

pub spec fn collects(
  before: Device,
  heard: Message?,
  holders: Holders,
  players: [DeviceId],
) -> Bool {
  before.role is :collecting(_)
    and newer(before.news, heard).term == before.news.term
    and (every player: DeviceId { players.has(player) == has_heard(before, heard, player) })
    and every card: Card { holders.get(card) == recorded_holder(before, heard, card) }
}

pub spec fn has_every_hand(before: Device, heard: Message?, after: Device) -> Bool {
  table = after.news.table
  every seat in table.seats { has_heard(before, heard, seat) or table.folded.has(seat) }
}

// A successor begins to deal only with a record or a fold from every seat that it knows of.
pub spec fn resumes(before: Device, heard: Message?, after: Device, holders: Holders) -> Bool {
  before.role is :collecting(_)
    and newer(before.news, heard).term == before.news.term
    and after.news.term == before.news.term
    and learns_table(before.news, heard, after.news)
    and has_every_hand(before, heard, after)
    and every card: Card {
      holders.get(card) == (after.news.sealed.get(card) else recorded_holder(before, heard, card))
    }
}

// The card was dealt to a player who folded without it.
pub spec fn is_late(holders: Holders, news: News, card: Card) -> Bool {
  holders.get(card) is some(holder)
    and news.table.folded.has(holder)
    and news.sealed.get(card) != holder
}

// A dealer takes back only late cards, and deals only to a player who asks.
pub spec fn deals_on(before: Device, heard: Message?, after: Device, holders: Holders) -> Bool {
  before.role is :dealing(stock)
    and learns(before.news, heard, after.news)
    and after.news.term == before.news.term
    and every card: Card {
      holders.get(card) == stock.holders.get(card)
        or ((not stock.holders.has(card) or is_late(stock.holders, after.news, card))
          and (not holders.has(card)
            or (heard is some(message)
              and message.body is :draw(_)
              and holders.get(card) == message.from)))
    }
}

// How many cards the device has asked for, or would begin by asking for.
pub spec fn wanted_by(device: Device) -> Int {
  if device.role is :player(player) { player.wanted } else { hand_size }
}

pub spec fn received_by(device: Device) -> Int {
  if device.role is :player(player) { player.received.size } else { 0 }
}

// A player asks for one more card in each turn, and ends the turn only once it has arrived. A fold
// needs a whole hand, and gives up any card that's still owed.
pub spec fn keeps_count(before: Device, heard: Message?, after: Device) -> Bool {
  table = before.news.table
  has_drawn = wanted_by(before) > hand_size + turns_of(table, before.id)
  received_by(after) >= received_by(before)
    and (if has_folded(before) { received_by(after) == received_by(before) })
    and (if heard is none and has_folded(after) and not has_folded(before) {
      wanted_by(after) == received_by(before) and received_by(before) >= hand_size
    } else {
      wanted_by(after) == wanted_by(before)
        or (wanted_by(after) == wanted_by(before) + 1
          and heard is none
          and identical(after.news, before.news)
          and is_to_play(table, before.id)
          and not has_drawn)
    })
    and (if heard is none and after.news.table.plays.size > table.plays.size {
      is_to_play(table, before.id) and has_drawn and received_by(before) >= wanted_by(before)
    })
    and if after.role is :dealing(stock) { deals_no_more(before, heard, after.news, stock.holders) }
}

// A player wins a knockout just as they hear that they're the last one in, whoever's turn it is and
// whoever deals, paused or not. Any other device has to be told. Nobody who knows of it moves
// again.
pub spec fn keeps_knockout(before: Device, heard: Message?, after: Device) -> Bool {
  table = before.news.table
  next = after.news.table
  known = table.knockout_winner else news_in(heard, before.news).table.knockout_winner
  next.is_knockout == table.is_knockout
    and (if heard is some(message) and message.news != before.news and is_last_in(next, before.id) {
      next.knockout_winner == (known else some(before.id))
    } else {
      next.knockout_winner == known
    })
    and if heard is none and known is not none { identical(after.news, before.news) }
}

// A dealer deals no more than it's asked for, and nothing to a player whose fold it knows. On
// hearing of a fold, it takes back any card that's not in the folded hand.
pub spec fn deals_no_more(before: Device, heard: Message?, news: News, holders: Holders) -> Bool {
  :dealing(earlier) = before.role else return true
  (every player: DeviceId {
    asked = if news.table.folded.has(player) { 0 } else { asked_in(heard, player) }
    share(holders, player) <= max(share(earlier.holders, player), asked)
  })
    and every card: Card {
      if is_late(holders, news, card) and holders.get(card) is some(holder) {
        before.news.table.folded.has(holder)
      }
    }
}

pub spec fn asked_in(heard: Message?, player: DeviceId) -> Int {
  if heard is some(message) and message.from == player and message.body is :draw(total) {
    total
  } else {
    0
  }
}

// A dealer's pile has the cards that this message asks for, once the dealer has read its news.
pub spec fn can_serve(device: Device, message: Message) -> Bool {
  if device.role is :dealing(_) and message.body is :draw(total) {
    every news: News {
      every stock: Stock {
        if learns_table(device.news, message, news)
            and deals_no_more(device, message, news, stock.holders)
            and not news.table.folded.has(message.from) {
          stock.can_supply(message.from, total)
        }
      }
    }
  }
}

// A message tells the truth about its sender, as it is after the step.
pub spec fn is_truthful(sender: Device, sent: Message?) -> Bool {
  message = sent else return true
  message.from == sender.id and identical(message.news, sender.news) and match message.body {
    :beat | :play | :alarm | :call => true
    :join => is_player(sender)
    :draw(total) => sender.role is :player(player)
      and total == player.wanted
      and sender.news.table.seats.has(sender.id)
    :hand(cards, _) => is_player(sender)
      and sender.news.table.seats.has(sender.id)
      and cards.size == received_by(sender)
      and every card: Card { cards.has(card) == has_received(sender, card) }
    :cards(to, cards) => sender.role is :dealing(stock)
      and every card in cards { stock.holders.get(card) == to }
  }
}

pub spec fn adds_record(before: Holders, player: DeviceId, cards: [Card], after: Holders) -> Bool {
  every card: Card {
    after.get(card) == if cards.has(card) { some(player) } else { before.get(card) }
  }
}
