// Why copies of the table agree on the turn and on the cards that are left, though each may lack
// folds that another has.
//
// A fifth card can be folded only in its player's turn. Whoever goes next has heard of that fold,
// so the fifths fall in line with the plays, and a player whose turn it is knows of them all.
import ./cards { deck_size }
import ./counting { is_within, size_is_within }
import ./device { Device }
import ./game { DeviceId, Table }
import ./invariant { is_sound, is_sound_news }
import ./messages { Message }
import ./notices { standing }
import ./preservation { State, advances, is_move, turn_is_current }
import ./round { Overview }
import ./steps { discards, folds, learns_table, news_in }
import ./tables {
  cards_used, has_same_plays, is_last_in, is_merge, is_reached, is_to_play, leads_to, precedes,
  shares_knockout,
}

// Whether the table could be one of this round's.
pub spec fn fits_history(overview: Overview, table: Table) -> Bool {
  plays = table.plays.size
  leads_to(table, overview.table)
    and plays < overview.history.size
    and (every at, stage in overview.history {
      if at <= plays {
        precedes(stage, table) and is_within(stage.fifths, table.fifths)
      } else {
        is_within(table.fifths, stage.fifths)
      }
    })
    and (every id: DeviceId {
      table.fifths.has(id) == (table.folded.has(id) and overview.table.fifths.has(id))
    })
    and (every id: DeviceId {
      if table.folded.has(id) { table.seats.has(id) }
    })
    // A fifth that was folded since the last play was folded in turn.
    and every id: DeviceId {
      if table.fifths.has(id) and not overview.history[plays].fifths.has(id) {
        is_reached(table, table.folded, id)
      }
    }
}

pub spec fn has_history(overview: Overview) -> Bool {
  overview.history.size == overview.table.plays.size + 1
    and (every at, stage in overview.history { stage.plays.size == at })
    and fits_history(overview, overview.table)
    // One deck is enough for every hand, every finished turn and every folded fifth.
    and cards_used(overview.table) <= deck_size
}

pub spec fn is_in_step(devices: [Device], overview: Overview) -> Bool {
  has_history(overview) and every device in devices { fits_history(overview, device.news.table) }
}

// Two tables of the round, of which the later knows all that the other does.
pub spec fn is_update(overview: Overview, table: Table, later: Table) -> Bool {
  has_history(overview)
    and fits_history(overview, table)
    and fits_history(overview, later)
    and table.plays.size <= later.plays.size
    and is_within(table.folded, later.folded)
}

pub proof fn update_follows(overview: Overview, table: Table, later: Table) {
  require is_update(overview, table, later)
  claim precedes(table, later), cards_used(table) <= cards_used(later)
  claim table.fifths.size <= later.fifths.size

  stage = overview.history[table.plays.size]
  prove precedes(stage, table) and precedes(stage, later)
  size_is_within(table.fifths, later.fifths)
}

// A player's turn ends only with their own play or fold.
pub proof fn turn_lasts(overview: Overview, table: Table, later: Table, id: DeviceId) {
  require is_update(overview, table, later), is_to_play(table, id), not later.folded.has(id)
  claim if later.plays.size == table.plays.size {
    is_to_play(later, id) and is_within(later.fifths, table.fifths)
  } else {
    later.plays[table.plays.size].player == id
  }

  update_follows(overview, table, later)
  if later.plays.size == table.plays.size { size_is_within(later.fifths, table.fifths) }
}

// If any table of the round is over, the latest one ended in the same way.
pub proof fn result_is_final(overview: Overview, table: Table) {
  require has_history(overview), fits_history(overview, table), table.is_over()
  require shares_knockout(table, overview.table)
  require if overview.table.knockout_winner is some(id) { is_last_in(overview.table, id) }
  claim overview.table.is_over(), standing(overview.table) == standing(table)

  update_follows(overview, table, overview.table)

  if table.knockout_winner is not none { return }

  // Nobody can play on from a table that's over, so only folds can have come since.
  prove has_same_plays(table, overview.table)
  if table.seats.all(seat => table.folded.has(seat)) {
    size_is_within(overview.table.fifths, table.fifths)
  }
}

pub proof fn merge_fits(overview: Overview, own: Table, theirs: Table, merged: Table) {
  require every at, stage in overview.history { stage.plays.size == at }
  require fits_history(overview, own), fits_history(overview, theirs)
  require is_merge(own, theirs, merged)
  claim fits_history(overview, merged)

  prove leads_to(merged, overview.table)
  prove precedes(overview.history[own.plays.size], own)
  prove precedes(overview.history[theirs.plays.size], theirs)
}

// Adds to `is_move` that the move kept the round sound, and began with every table fitting the
// history. Any fifth card that it folds is folded in turn.
pub spec fn is_move_with_history(now: State, id: DeviceId, heard: Message?, next: State) -> Bool {
  is_move(now, id, heard, next)
    and advances(now, next)
    and is_sound(next.devices, next.overview)
    and is_in_step(now.devices, now.overview)
    and fits_history(now.overview, news_in(heard, now.devices[id].news).table)
    and if heard is none
        and next.devices[id].news.table.fifths.has(id)
        and not now.devices[id].news.table.fifths.has(id) {
          is_to_play(now.devices[id].news.table, id)
        }
}

// The later overview has added to the history, and changed nothing in it.
pub spec fn extends(overview: Overview, later: Overview) -> Bool {
  leads_to(overview.table, later.table)
    and (every id: DeviceId {
      if overview.table.folded.has(id) {
        later.table.fifths.has(id) == overview.table.fifths.has(id)
      }
    })
    and later.history.size == later.table.plays.size + 1
    and every at, stage in later.history {
      stage.plays.size == at
        and if at < overview.history.size {
          identical(stage, overview.history[at])
        } else {
          is_within(overview.table.fifths, stage.fifths)
        }
    }
}

pub proof fn table_still_fits(overview: Overview, later: Overview, table: Table) {
  require has_history(overview), extends(overview, later), fits_history(overview, table)
  claim fits_history(later, table)
}

proof fn move_extends(now: State, id: DeviceId, heard: Message?, next: State) {
  require is_move_with_history(now, id, heard, next)
  claim extends(now.overview, next.overview)

  prove fits_history(now.overview, now.devices[id].news.table)
}

proof fn discard_fits(now: State, id: DeviceId, heard: Message?, next: State) {
  require is_move_with_history(now, id, heard, next), extends(now.overview, next.overview)
  require discards(now.devices[id], next.devices[id])
  claim fits_history(next.overview, next.devices[id].news.table)
  claim cards_used(next.overview.table) <= deck_size

  before = now.devices[id].news.table
  after = next.devices[id].news.table
  turn_is_current(now, id)
  turn_lasts(now.overview, before, now.overview.table, id)
  prove every stage in now.overview.history { precedes(stage, before) and precedes(stage, after) }

  size_is_within(next.overview.table.fifths, after.fifths)
}

proof fn fold_fits(now: State, id: DeviceId, heard: Message?, next: State) {
  require is_move_with_history(now, id, heard, next), extends(now.overview, next.overview)
  require heard is none, folds(now.devices[id], next.devices[id])
  claim fits_history(next.overview, next.devices[id].news.table)
  claim cards_used(next.overview.table) <= deck_size

  before = now.devices[id].news.table
  latest = next.overview.table
  table_still_fits(now.overview, next.overview, before)
  prove is_sound_news(next.devices, next.overview, next.devices[id].news)
  prove has_same_plays(latest, now.overview.table) and not now.overview.table.folded.has(id)
  if next.devices[id].news.table.fifths.has(id) {
    turn_is_current(now, id)
    turn_lasts(now.overview, before, now.overview.table, id)
    pigeonhole(latest.fifths.keys(), seat => seat, now.overview.table.fifths.keys() + [id])
  } else {
    size_is_within(latest.fifths, now.overview.table.fifths)
  }
}

proof fn actor_fits(now: State, id: DeviceId, heard: Message?, next: State) {
  require is_move_with_history(now, id, heard, next), extends(now.overview, next.overview)
  claim fits_history(next.overview, next.devices[id].news.table)
  claim cards_used(next.overview.table) <= deck_size

  before = now.devices[id]
  after = next.devices[id]
  if learns_table(before.news, heard, after.news) {
    merge_fits(now.overview, before.news.table, news_in(heard, before.news).table, after.news.table)
    size_is_within(next.overview.table.fifths, now.overview.table.fifths)
  } else if discards(before, after) {
    discard_fits(now, id, heard, next)
  } else {
    fold_fits(now, id, heard, next)
  }
}

pub proof fn move_is_in_step(now: State, id: DeviceId, heard: Message?, next: State) {
  require is_move_with_history(now, id, heard, next)
  claim extends(now.overview, next.overview), is_in_step(next.devices, next.overview)

  move_extends(now, id, heard, next)
  actor_fits(now, id, heard, next)
  table_still_fits(now.overview, next.overview, now.overview.table)
  merge_fits(next.overview, now.overview.table, next.devices[id].news.table, next.overview.table)
}
