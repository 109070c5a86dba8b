// What a device has to do, where src/steps.stet says what it may. A device that ignored every
// message and refused every move would be safe, but its player would never get a card.
import ./cards { Card, deck_size }
import ./device { Device }
import ./game { DeviceId, hand_size }
import ./messages { Message }
import ./steps {
  has_every_hand, has_folded, has_received, is_player, newer, received_by, wanted_by,
}
import ./tables { cards_used, is_to_play, turns_of }

spec fn is_on_turn(device: Device) -> Bool {
  table = device.news.table
  is_player(device)
    and is_to_play(table, device.id)
    and table.knockout_winner is none
    and not device.news.is_paused
}

spec fn has_asked(device: Device) -> Bool {
  wanted_by(device) > hand_size + turns_of(device.news.table, device.id)
}

pub spec fn may_draw(device: Device) -> Bool { is_on_turn(device) and not has_asked(device) }

pub spec fn may_discard(device: Device, choice: Card?) -> Bool {
  is_on_turn(device)
    and has_asked(device)
    and received_by(device) >= wanted_by(device)
    and if choice is some(card) {
      has_received(device, card) and every play in device.news.table.plays { play.card != card }
    }
}

// A fold needs neither the turn, nor a dealer, nor the end of a pause.
pub spec fn may_fold(device: Device) -> Bool {
  table = device.news.table
  is_player(device)
    and table.seats.has(device.id)
    and not has_folded(device)
    and table.suit_winner is none
    and table.knockout_winner is none
    and cards_used(table) < deck_size
    and received_by(device) >= hand_size
}

// The deck has to cover this turn's card, the new hand, and a card to draw after that.
pub spec fn may_join(device: Device) -> Bool {
  table = device.news.table
  device.role is :idle and not table.is_over() and cards_used(table) + 6 <= deck_size
}

// A successor resumes play, and says so, as soon as it has every hand, whichever message brings the
// last record or fold.
pub spec fn resumes_at_once(
  before: Device,
  message: Message,
  after: Device,
  reply: Message?,
) -> Bool {
  if before.role is :collecting(_)
      and newer(before.news, message).term == before.news.term
      and has_every_hand(before, message, after) {
    after.role is :dealing(_)
      and reply is some(sent)
      and sent.body is :beat
      and not sent.news.is_paused
  }
}

// The replies that carry a takeover, and any draw that it interrupted, through to the end.
pub spec fn answers(before: Device, message: Message, after: Device, reply: Message?) -> Bool {
  news = newer(before.news, message)
  table = after.news.table
  is_seated = is_player(before) and table.seats.has(before.id)
  is_current = message.news.term == news.term
  is_in_charge = is_current and before.news.term == news.term
  match message.body {
    // A player sends their record whenever the latest successor calls.
    :call => if is_seated and is_current { reply is some(sent) and sent.body is :hand(_, _) }

    // A player who is owed cards asks again at each beat, whoever the dealer is by now. One
    // who knows of a fold that the dealer doesn't replies too, and any reply carries it.
    :beat => if is_seated and not news.is_paused and received_by(before) < wanted_by(before) {
      reply is some(sent) and sent.body is :draw(total) and total == wanted_by(before)
    } else if is_seated
        and (any player: DeviceId {
          table.folded.has(player) and not message.news.table.folded.has(player)
        }) {
      reply is not none
    }

    // A dealer meets a request in full, unless its player has folded.
    :draw(total) => if is_in_charge
        and before.role is :dealing(_)
        and not table.folded.has(message.from) {
      reply is some(sent)
        and sent.body is :cards(to, cards)
        and to == message.from
        and cards.size >= total
        and cards.all_distinct(card => card)
    }

    // `plays_on` already has a player take the cards of the current term, and
    // `resumes_at_once` covers a record.
    :cards(_, _) | :hand(_, _) | :play | :join | :alarm => true
  }
}
