// What a device has to do, where src/steps.stet says what it may. A device that ignored every
// message and refused every move would be safe, but its player would never get a card.
import ./cards { Card }
import ./device { Device }
import ./game { hand_size }
import ./messages { Message }
import ./steps {
  has_heard, has_received, is_new_record, is_player, is_to_play, learned, received_by, turns_of,
  wanted_by,
}

spec fn is_on_turn(device: Device) -> Bool {
  is_player(device) and is_to_play(device.news.table, device.id) and not device.news.is_paused
}

spec fn has_asked(device: Device) -> Bool {
  wanted_by(device) > hand_size + turns_of(device.news.table, device.id)
}

pub spec fn may_draw(device: Device) -> Bool { is_on_turn(device) and not has_asked(device) }

pub spec fn may_discard(device: Device, choice: Card?) -> Bool {
  is_on_turn(device)
    and has_asked(device)
    and received_by(device) >= wanted_by(device)
    and if choice is some(card) {
      has_received(device, card) and every play in device.news.table.plays { play.card != card }
    }
}

// The replies that carry a takeover, and any draw that it interrupted, through to the end.
pub spec fn answers(before: Device, message: Message, after: Device, reply: Message?) -> Bool {
  news = learned(before.news, message)
  is_seated = is_player(before) and news.table.seats.has(before.id)
  is_current = message.news.term == news.term
  is_in_charge = is_current and before.news.term == news.term
  match message.body {
    // A player sends their record whenever the latest successor calls.
    :call => if is_seated and is_current { reply is some(sent) and sent.body is :hand(_, _) }

    // A successor resumes play, and says so, as soon as it has every record.
    :hand(_, _) => if is_in_charge
        and is_new_record(before, message)
        and (every seat in news.table.seats { has_heard(before, message, seat) }) {
      after.role is :dealing(_)
        and reply is some(sent)
        and sent.body is :beat
        and not sent.news.is_paused
    }

    // A player who is owed cards asks again at each beat, whoever the dealer is by now.
    :beat => if is_seated and not news.is_paused and received_by(before) < wanted_by(before) {
      reply is some(sent) and sent.body is :draw(total) and total == wanted_by(before)
    }

    // A dealer meets a request in full.
    :draw(total) => if is_in_charge and before.role is :dealing(_) {
      reply is some(sent)
        and sent.body is :cards(to, cards)
        and to == message.from
        and cards.size >= total
        and cards.all_distinct(card => card)
    }

    // `plays_on` already has a player take the cards of the current term.
    :cards(_, _) | :play | :join | :alarm => true
  }
}
