// What's true of a round after every step, whatever the network does.
//
// The argument, in short: call the latest term in which play began the ruling term. Every seated
// player had answered its dealer or folded before that, so none takes cards from an earlier one. A
// player who has heard of a later term is paused, so their hand record stays exact until that term
// rules. One who has folded takes no cards from anyone, so their sealed hand stays exact for good.
import ./cards { Card }
import ./device { Device, Records }
import ./game { DeviceId }
import ./messages { Message, News, Term }
import ./round { Overview }
import ./steps { has_folded, has_received, is_host, is_later, is_player, knows_newcomer }
import ./tables { has_plays_of, leads_to }

pub spec fn is_sound(devices: [Device], overview: Overview) -> Bool {
  is_sound_overview(devices, overview) and every id, device in devices {
    device.id == id and is_sound_device(devices, overview, device)
  }
}

pub spec fn is_sound_overview(devices: [Device], overview: Overview) -> Bool {
  plays = overview.table.plays
  is_begun(devices, overview.term)
    and (every seat in overview.table.seats { is_player_at(devices, seat) })
    and (every id: DeviceId {
      if overview.table.folded.has(id) {
        overview.table.seats.has(id) and id < devices.size and has_folded(devices[id])
      }
    })
    and (every card: Card {
      if overview.stock.holders.get(card) is some(holder) { is_player_at(devices, holder) }
    })
    and (every at, play in plays {
      play.player < devices.size
        and at < devices[play.player].news.table.plays.size
        and has_received(devices[play.player], play.card)
    })
    and every at in 0..plays.size {
      every earlier in 0..at { plays[earlier].card != plays[at].card }
    }
}

pub spec fn is_player_at(devices: [Device], id: DeviceId) -> Bool {
  id < devices.size and is_player(devices[id])
}

// Whether this device has heard of the term, or of a later one.
pub spec fn has_reached(devices: [Device], id: DeviceId, term: Term) -> Bool {
  id < devices.size and not is_later(term, devices[id].news.term)
}

// Only a term's dealer can begin it.
pub spec fn is_begun(devices: [Device], term: Term) -> Bool {
  has_reached(devices, term.dealer, term) and is_host(devices[term.dealer])
}

// The news has just the cards that had reached each player whose fold it knows.
pub spec fn is_sound_seal(devices: [Device], news: News) -> Bool {
  (every card: Card {
    if news.sealed.get(card) is some(holder) {
      news.table.folded.has(holder)
        and holder < devices.size
        and has_received(devices[holder], card)
    }
  })
    and every id, device in devices {
      every card: Card {
        if news.table.folded.has(id) and has_received(device, card) { news.sealed.get(card) == id }
      }
    }
}

pub spec fn is_sound_news(devices: [Device], overview: Overview, news: News) -> Bool {
  is_begun(devices, news.term)
    and (news.is_paused or not is_later(news.term, overview.term))
    and leads_to(news.table, overview.table)
    and is_sound_seal(devices, news)
    // News from before the ruling term seats only players who have since heard of it, or folded.
    and if is_later(overview.term, news.term) {
      every seat in news.table.seats {
        has_reached(devices, seat, overview.term) or overview.table.folded.has(seat)
      }
    }
}

pub spec fn is_sound_device(devices: [Device], overview: Overview, device: Device) -> Bool {
  term = device.news.term
  is_sound_news(devices, overview, device.news) and match device.role {
    :idle | :retired => true
    :player(_) => is_sound_player(devices, overview, device)
    :collecting(records) => term.dealer == device.id
      and term != overview.term
      and is_sound_records(devices, overview, device.news, records)
    :dealing(stock) => term.dealer == device.id
      and not is_later(term, overview.term)
      and if term == overview.term {
        every card: Card { stock.holders.get(card) == overview.stock.holders.get(card) }
      }
  }
}

pub spec fn is_sound_player(devices: [Device], overview: Overview, device: Device) -> Bool {
  (every card: Card {
    if has_received(device, card) {
      overview.stock.holders.get(card) == device.id and overview.table.seats.has(device.id)
    }
  })
    and every newcomer: DeviceId {
      if knows_newcomer(device, newcomer) { is_player_at(devices, newcomer) }
    }
}

// The player has answered this term's call. Until the term rules, they make no play beyond the
// news.
pub spec fn has_answered(
  devices: [Device],
  overview: Overview,
  news: News,
  player: DeviceId,
) -> Bool {
  has_reached(devices, player, news.term)
    and if is_later(news.term, overview.term) { has_plays_of(news.table, overview.table, player) }
}

pub spec fn is_sound_records(
  devices: [Device],
  overview: Overview,
  news: News,
  records: Records,
) -> Bool {
  (every player in records.heard { has_answered(devices, overview, news, player) })
    and (every card: Card {
      if records.holders.get(card) is some(holder) {
        records.heard.has(holder) and holder < devices.size and has_received(devices[holder], card)
      }
    })
    and if is_later(news.term, overview.term) {
      every player in records.heard {
        every card: Card {
          if has_received(devices[player], card) { records.holders.has(card) }
        }
      }
    }
}

pub spec fn is_sound_message(devices: [Device], overview: Overview, message: Message) -> Bool {
  term = message.news.term
  is_sound_news(devices, overview, message.news) and match message.body {
    :beat | :play | :alarm | :call => true
    :draw(_) | :join => is_player_at(devices, message.from)
    :hand(cards, _) => has_answered(devices, overview, message.news, message.from)
      and (every card in cards { has_received(devices[message.from], card) })
      and if is_later(term, overview.term) {
        every card: Card {
          if has_received(devices[message.from], card) { cards.has(card) }
        }
      }
    :cards(to, cards) => not is_later(term, overview.term)
      and if term == overview.term and not overview.table.folded.has(to) {
        every card in cards { overview.stock.holders.get(card) == to }
      }
  }
}
