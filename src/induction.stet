// Why Round's claims still hold after a step. This puts the other proofs in order, since each
// relies on some of those before it.
import ./draws { fifth_is_in_turn, is_fair, is_fair_message, move_is_fair, sent_is_fair }
import ./game { DeviceId }
import ./history { fits_history, is_in_step, move_is_in_step, result_is_final, table_still_fits }
import ./invariant { is_sound, is_sound_message }
import ./knockout { is_decided, move_is_decided }
import ./messages { Message }
import ./notices { standing }
import ./preservation {
  State, advances, is_move, message_stays_sound, move_is_sound, sent_is_sound,
}
import ./round { MessageId }
import ./steps { is_truthful, keeps_count, keeps_knockout }
import ./supply { is_allowed, is_supplied, move_is_supplied, sent_is_allowed }
import ./tables { shares_knockout }

// All that a round claims of its devices.
spec fn is_valid(state: State) -> Bool {
  is_sound(state.devices, state.overview)
    and is_in_step(state.devices, state.overview)
    and is_fair(state.devices, state.overview)
    and is_supplied(state.devices)
    and is_decided(state.devices, state.overview)
}

// All that it claims of a message in flight.
spec fn is_valid_message(state: State, message: Message) -> Bool {
  is_sound_message(state.devices, state.overview, message)
    and fits_history(state.overview, message.news.table)
    and is_fair_message(state.devices, state.overview, message)
    and is_allowed(message)
    and shares_knockout(message.news.table, state.overview.table)
}

pub proof fn move_is_valid(
  now: State,
  id: DeviceId,
  heard: Message?,
  next: State,
  mail: Map<MessageId, Message>,
) {
  spec table = now.overview.table
  spec later = next.overview.table

  require is_valid(now), is_move(now, id, heard, next)
  require every _, message in mail { is_valid_message(now, message) }
  require if heard is some(message) { is_valid_message(now, message) }
  require keeps_count(now.devices[id], heard, next.devices[id])
  require keeps_knockout(now.devices[id], heard, next.devices[id])
  require later.is_knockout == table.is_knockout
  require later.knockout_winner
    == (table.knockout_winner else next.devices[id].news.table.knockout_winner)

  claim is_valid(next), advances(now, next)
  claim every _, message in mail { is_valid_message(next, message) }
  claim if table.is_over() { later.is_over() and standing(later) == standing(table) }

  // Every card stays in one place. All the rest builds on that.
  move_is_sound(now, id, heard, next)

  // The tables stay in step, given that a fifth card is folded only in its player's turn.
  fifth_is_in_turn(now, id, heard, next)
  move_is_in_step(now, id, heard, next)

  // So a knockout has one winner, and then no result can change.
  move_is_decided(now, id, heard, next)
  if table.is_over() { result_is_final(next.overview, table) }

  // With the tables in step, each turn has one draw, and no pile runs short.
  move_is_fair(now, id, heard, next)
  move_is_supplied(now, id, heard, next)

  // A move undoes nothing that a message in flight relies on.
  prove every _, message in mail { is_valid_message(next, message) } by {
    message_stays_sound(now, next, message)
    table_still_fits(now.overview, next.overview, message.news.table)
  }
}

pub proof fn sent_is_valid(state: State, id: DeviceId, message: Message) {
  require is_valid(state), id < state.devices.size, is_truthful(state.devices[id], message)
  claim is_valid_message(state, message)

  // A message that tells the truth about its sender keeps each rule because the sender does.
  sent_is_sound(state, id, message)
  sent_is_fair(state, id, message)
  sent_is_allowed(state, id, message)
}
