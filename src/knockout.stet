// Why a knockout has one result, though its last folds may cross with each other or with a discard.
//
// Only the last player's own device declares the win. It knows its own moves, and each other
// player's fold came with all of their plays. So its table is the latest, and nobody is left to
// change it.
import ./counting { size_is_within }
import ./device { Device }
import ./game { DeviceId }
import ./history { extends, is_in_step, is_move_with_history, turn_lasts }
import ./messages { Message }
import ./preservation { State, learned_is_sound, turn_is_current }
import ./round { Overview }
import ./steps { keeps_knockout, learns_table, news_in }
import ./tables { has_same_plays, is_last_in, shares_knockout }

// Any win was earned, and its winner knows of it.
pub spec fn is_decided(devices: [Device], overview: Overview) -> Bool {
  table = overview.table
  (every device in devices { shares_knockout(device.news.table, table) })
    and if table.knockout_winner is some(id) {
      is_last_in(table, id) and id < devices.size and devices[id].news.table.knockout_winner == id
    }
}

// Adds to `is_move_with_history` that the tables still fit it, that any win before the move was
// earned, and that the device kept a knockout's rules.
spec fn is_move_with_history_and_knockout(
  now: State,
  id: DeviceId,
  heard: Message?,
  next: State,
) -> Bool {
  is_move_with_history(now, id, heard, next)
    and is_in_step(next.devices, next.overview)
    and extends(now.overview, next.overview)
    and is_decided(now.devices, now.overview)
    and shares_knockout(news_in(heard, now.devices[id].news).table, now.overview.table)
    and keeps_knockout(now.devices[id], heard, next.devices[id])
    and next.overview.table.is_knockout == now.overview.table.is_knockout
    and next.overview.table.knockout_winner
      == (now.overview.table.knockout_winner else next.devices[id].news.table.knockout_winner)
}

// Once the win is declared, nobody is left who can discard or fold.
proof fn win_stands(now: State, id: DeviceId, heard: Message?, next: State, winner: DeviceId) {
  require is_move_with_history_and_knockout(now, id, heard, next),
    now.overview.table.knockout_winner == winner
  claim is_last_in(next.overview.table, winner)

  prove learns_table(now.devices[id].news, heard, next.devices[id].news)

  learned_is_sound(now, id, heard, next)

  // So the step brings the latest table no play, and no fifth card either.
  prove has_same_plays(next.overview.table, now.overview.table)
  size_is_within(next.overview.table.fifths, now.overview.table.fifths)
}

// A player who is the last one in by their own table is so by the latest.
proof fn win_is_earned(now: State, id: DeviceId, heard: Message?, next: State) {
  require is_move_with_history_and_knockout(now, id, heard, next),
    is_last_in(next.devices[id].news.table, id)
  claim is_last_in(next.overview.table, id)

  turn_is_current(next, id)
  turn_lasts(next.overview, next.devices[id].news.table, next.overview.table, id)
}

pub proof fn move_is_decided(now: State, id: DeviceId, heard: Message?, next: State) {
  require is_move_with_history_and_knockout(now, id, heard, next)
  claim is_decided(next.devices, next.overview)

  if now.overview.table.knockout_winner is some(winner) { win_stands(now, id, heard, next, winner) }
  if is_last_in(next.devices[id].news.table, id) { win_is_earned(now, id, heard, next) }
}
