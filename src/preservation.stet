// The proof that every step of a device keeps a round's invariant.
import ./cards { Card }
import ./device { Device, Records }
import ./game { DeviceId }
import ./invariant {
  has_answered, has_reached, is_sound, is_sound_device, is_sound_message, is_sound_news,
  is_sound_overview, is_sound_player, is_sound_records, is_sound_seal,
}
import ./messages { Message, News }
import ./round { Overview }
import ./steps {
  collects, discards, folds, has_received, is_host, is_later, is_player, is_step, is_truthful,
  learns, learns_table, resumes, takes_over,
}
import ./tables { has_same_plays, is_first_in, is_merge, leads_to }

// The whole of a round at one moment, apart from its messages.
pub spec data State { devices: List<Device>, overview: Overview }

// From a sound state, one device takes a step, and the overview keeps up with it. In the proofs, a
// move is any such step, so a tick or a message counts as well as a person's `Move`.
pub spec fn is_move(now: State, id: DeviceId, heard: Message?, next: State) -> Bool {
  id < now.devices.size
    and next.devices.size == now.devices.size
    and is_sound(now.devices, now.overview)
    and (if heard is some(message) { is_sound_message(now.devices, now.overview, message) })
    and (every other, device in now.devices {
      other == id or identical(next.devices[other], device)
    })
    and is_step(now.devices[id], heard, next.devices[id])
    and observes(now.overview, next.devices[id], next.overview)
}

pub spec fn observes(before: Overview, device: Device, after: Overview) -> Bool {
  news = device.news
  is_merge(before.table, news.table, after.table)
    and identical(
      after.history,
      if before.history.size == after.table.plays.size {
        before.history + [after.table]
      } else {
        before.history
      },
    )
    and if device.role is :dealing(stock) and not is_later(before.term, news.term) {
      after.term == news.term and identical(after.stock, stock)
    } else {
      after.term == before.term and identical(after.stock, before.stock)
    }
}

// What no step undoes.
pub spec fn advances(now: State, next: State) -> Bool {
  (next.devices.size == now.devices.size)
    and (every id, device in now.devices { grows(device, next.devices[id]) })
    and (every id, device in now.devices {
      if is_later(device.news.term, now.overview.term) or now.overview.table.folded.has(id) {
        stands_still(now, id, next)
      }
    })
    and leads_to(now.overview.table, next.overview.table)
    and if next.overview.term == now.overview.term {
      every card: Card {
        if now.overview.stock.holders.get(card) is some(holder) {
          next.overview.stock.holders.get(card) == holder
            or (now.overview.table.folded.has(holder)
              and holder < now.devices.size
              and not has_received(now.devices[holder], card))
        }
      }
    } else {
      is_later(next.overview.term, now.overview.term) and every seat in now.overview.table.seats {
        has_reached(next.devices, seat, next.overview.term) or now.overview.table.folded.has(seat)
      }
    }
}

pub spec fn grows(before: Device, after: Device) -> Bool {
  not is_later(before.news.term, after.news.term)
    and before.news.table.plays.size <= after.news.table.plays.size
    and (if is_player(before) { is_player(after) })
    and (if is_host(before) { is_host(after) })
    and (every id: DeviceId {
      if before.news.table.folded.has(id) { after.news.table.folded.has(id) }
    })
    and every card: Card {
      if has_received(before, card) { has_received(after, card) }
    }
}

// The device gains no card and makes no play.
spec fn stands_still(now: State, id: Int, next: State) -> Bool {
  0 <= id < now.devices.size
    and id < next.devices.size
    and (every card: Card {
      if has_received(next.devices[id], card) { has_received(now.devices[id], card) }
    })
    and every at, play in next.overview.table.plays {
      at < now.overview.table.plays.size or play.player != id
    }
}

proof fn news_stays_sound(now: State, next: State, news: News) {
  require advances(now, next), is_sound_news(now.devices, now.overview, news)
  claim is_sound_news(next.devices, next.overview, news)
}

pub proof fn message_stays_sound(now: State, next: State, message: Message) {
  require advances(now, next), is_sound_message(now.devices, now.overview, message)
  claim is_sound_message(next.devices, next.overview, message)
}

pub proof fn sent_is_sound(state: State, id: DeviceId, message: Message) {
  require is_sound(state.devices, state.overview)
  require id < state.devices.size, is_truthful(state.devices[id], message)
  claim is_sound_message(state.devices, state.overview, message)
}

pub proof fn learned_is_sound(now: State, id: DeviceId, heard: Message?, next: State) {
  require is_move(now, id, heard, next)
  require learns_table(now.devices[id].news, heard, next.devices[id].news)
  claim leads_to(next.devices[id].news.table, now.overview.table)
  claim is_sound_seal(now.devices, next.devices[id].news)
}

// A player whose turn it is has every play, since nobody else could have made the next one.
pub proof fn turn_is_current(now: State, id: DeviceId) {
  require is_sound(now.devices, now.overview)
  require id < now.devices.size, is_first_in(now.devices[id].news.table, id)
  claim has_same_plays(now.devices[id].news.table, now.overview.table)
}

// A successor whose term is about to rule knows every play, and so every seat and every card.
proof fn records_are_complete(now: State, id: DeviceId, heard: Message?, next: State) {
  require is_move(now, id, heard, next)
  require next.overview.term != now.overview.term
  claim is_later(next.overview.term, now.overview.term)
  claim has_same_plays(next.overview.table, now.overview.table)
  claim every seat in now.overview.table.seats {
    has_reached(now.devices, seat, next.overview.term) or now.overview.table.folded.has(seat)
  }

  claim every card: Card {
    if next.overview.stock.holders.get(card) is some(holder) {
      holder < now.devices.size and has_received(now.devices[holder], card)
    }
  }

  claim every player, device in now.devices {
    every card: Card {
      if has_received(device, card) { next.overview.stock.holders.get(card) == player }
    }
  }

  before = now.devices[id]
  after = next.devices[id]
  prove resumes(before, heard, after, next.overview.stock.holders)
  learned_is_sound(now, id, heard, next)
  prove every seat in after.news.table.seats {
    has_answered(now.devices, now.overview, after.news, seat) or after.news.table.folded.has(seat)
  }

  prove has_same_plays(after.news.table, now.overview.table)
}

proof fn move_advances(now: State, id: DeviceId, heard: Message?, next: State) {
  require is_move(now, id, heard, next)
  claim advances(now, next)

  before = now.devices[id]
  if learns_table(before.news, heard, next.devices[id].news) {
    learned_is_sound(now, id, heard, next)
  }

  prove is_sound_device(now.devices, now.overview, before)
  if next.overview.term != now.overview.term { records_are_complete(now, id, heard, next) }
}

proof fn overview_stays_sound(now: State, id: DeviceId, heard: Message?, next: State) {
  require is_move(now, id, heard, next), advances(now, next)
  claim is_sound_overview(next.devices, next.overview)

  before = now.devices[id]
  if learns_table(before.news, heard, next.devices[id].news) {
    learned_is_sound(now, id, heard, next)
  }

  prove is_sound_device(now.devices, now.overview, before)
  if next.overview.term != now.overview.term { records_are_complete(now, id, heard, next) }
}

proof fn bystander_stays_sound(
  now: State,
  id: DeviceId,
  heard: Message?,
  next: State,
  other: DeviceId,
) {
  require is_move(now, id, heard, next), advances(now, next)
  require other < now.devices.size, other != id
  claim is_sound_device(next.devices, next.overview, now.devices[other])

  device = now.devices[other]
  news_stays_sound(now, next, device.news)
  if next.overview.term != now.overview.term { records_are_complete(now, id, heard, next) }
}

proof fn actors_news_is_sound(now: State, id: DeviceId, heard: Message?, next: State) {
  require is_move(now, id, heard, next), advances(now, next)
  claim is_sound_news(next.devices, next.overview, next.devices[id].news)

  before = now.devices[id]
  after = next.devices[id]
  news_stays_sound(now, next, before.news)
  if learns_table(before.news, heard, after.news) {
    learned_is_sound(now, id, heard, next)
    prove leads_to(after.news.table, next.overview.table)
    prove is_sound_seal(next.devices, after.news)
  } else if discards(before, after) {
    turn_is_current(now, id)
  } else {
    prove folds(before, after)
    prove leads_to(after.news.table, next.overview.table)
    prove is_sound_seal(next.devices, after.news)
  }
}

// The records stay true as a successor adds one, or learns of more plays.
proof fn collecting_is_sound(
  now: State,
  id: DeviceId,
  heard: Message?,
  next: State,
  records: Records,
) {
  require is_move(now, id, heard, next), advances(now, next)
  require collects(now.devices[id], heard, records.holders, records.heard)
  require learns(now.devices[id].news, heard, next.devices[id].news)
  claim is_sound_records(now.devices, now.overview, next.devices[id].news, records)

  prove is_sound_device(now.devices, now.overview, now.devices[id])
}

proof fn records_stay_sound(now: State, next: State, news: News, records: Records) {
  require advances(now, next), is_sound_records(now.devices, now.overview, news, records)
  claim is_sound_records(next.devices, next.overview, news, records)
}

proof fn actor_stays_sound(now: State, id: DeviceId, heard: Message?, next: State) {
  require is_move(now, id, heard, next), advances(now, next)
  claim is_sound_device(next.devices, next.overview, next.devices[id])

  before = now.devices[id]
  after = next.devices[id]
  if learns_table(before.news, heard, after.news) { learned_is_sound(now, id, heard, next) }
  actors_news_is_sound(now, id, heard, next)
  prove is_sound_device(now.devices, now.overview, before)
  match after.role {
    :idle | :retired => {}
    :player(_) => prove is_sound_player(next.devices, next.overview, after)
    :collecting(records) => if not takes_over(before, heard, after, records) {
      collecting_is_sound(now, id, heard, next, records)
      records_stay_sound(now, next, after.news, records)
    }
    :dealing(_) => {}
  }
}

pub proof fn move_is_sound(now: State, id: DeviceId, heard: Message?, next: State) {
  require is_move(now, id, heard, next)
  claim advances(now, next), is_sound(next.devices, next.overview)

  move_advances(now, id, heard, next)
  overview_stays_sound(now, id, heard, next)
  actor_stays_sound(now, id, heard, next)
  prove every other in 0..now.devices.size {
    if other != id {
      is_sound_device(next.devices, next.overview, now.devices[other])
    }
  } by {
    bystander_stays_sound(now, id, heard, next, other)
  }
}
