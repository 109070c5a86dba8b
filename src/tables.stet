// How copies of a table relate, and whose turn each says it is. These are terms for the proofs.
import ./cards { deck_size }
import ./game { DeviceId, Table, hand_size }

// How many seats the turn passes on its way to this player.
spec fn distance(seats: [DeviceId], next_seat: Int, player: Int) -> Int {
  opaque
  if next_seat < 0 or next_seat > seats.size { return 0 }
  (seats[next_seat..] + seats[..next_seat]).find_where(seat => seat == player) else seats.size
}

// Whether the turn gets as far as this player, if it skips those who have folded.
pub spec fn is_reached(table: Table, folded: Set<DeviceId>, player: DeviceId) -> Bool {
  table.seats.has(player) and every seat in table.seats {
    seat == player
      or folded.has(seat)
      or distance(table.seats, table.next_seat, player)
        < distance(table.seats, table.next_seat, seat)
  }
}

pub spec fn is_first_in(table: Table, player: DeviceId) -> Bool {
  is_reached(table, table.folded, player) and not table.folded.has(player)
}

// The cards of every hand, every finished turn and every folded fifth.
pub spec fn cards_used(table: Table) -> Int {
  table.seats.size * hand_size + table.plays.size + table.fifths.size
}

// Whether it's the player's turn, in a round that isn't over.
pub spec fn is_to_play(table: Table, player: DeviceId) -> Bool {
  is_first_in(table, player) and table.suit_winner is none and cards_used(table) < deck_size
}

// Whether everyone else has folded in a knockout that hasn't ended in another way.
pub spec fn is_last_in(table: Table, player: DeviceId) -> Bool {
  table.is_knockout
    and table.suit_winner is none
    and cards_used(table) < deck_size
    and table.seats.has(player)
    and every seat in table.seats { table.folded.has(seat) == (seat != player) }
}

// The table is of the same kind of round as the later one, which has any win that it has.
pub spec fn shares_knockout(table: Table, later: Table) -> Bool {
  table.is_knockout == later.is_knockout
    and (table.knockout_winner is none or table.knockout_winner == later.knockout_winner)
}

pub spec fn turns_of(table: Table, player: Int) -> Int {
  table.plays.count(play => play.player == player)
}

// The tables have the same plays, and all that follows from them.
pub spec fn has_same_plays(a: Table, b: Table) -> Bool {
  a.plays == b.plays
    and a.seats == b.seats
    and a.next_seat == b.next_seat
    and a.suit_winner == b.suit_winner
}

pub spec fn is_merge(own: Table, theirs: Table, merged: Table) -> Bool {
  has_same_plays(merged, if theirs.plays.size > own.plays.size { theirs } else { own })
    and (every player: DeviceId {
      merged.folded.has(player) == (own.folded.has(player) or theirs.folded.has(player))
    })
    and every player: DeviceId {
      merged.fifths.has(player) == (own.fifths.has(player) or theirs.fifths.has(player))
    }
}

// The later table has the same plays, or else went on from them, and knows of each fold that the
// next play skipped.
pub spec fn precedes(table: Table, later: Table) -> Bool {
  table.plays.size <= later.plays.size
    and (every at, play in table.plays { later.plays[at] == play })
    and (every seat in table.seats { later.seats.has(seat) })
    and table.seats.size <= later.seats.size
    and if table.plays.size == later.plays.size {
      has_same_plays(table, later)
    } else {
      table.suit_winner is none
        and is_reached(table, later.folded, later.plays[table.plays.size].player)
    }
}

// Whether the table has all of the player's plays that the later one has.
pub spec fn has_plays_of(table: Table, later: Table, player: DeviceId) -> Bool {
  every at, play in later.plays { at < table.plays.size or play.player != player }
}

// Whether a table is part of a later one. A fold always comes with all of its player's plays.
pub spec fn leads_to(table: Table, later: Table) -> Bool {
  precedes(table, later) and every player: DeviceId {
    if table.folded.has(player) {
      later.folded.has(player) and has_plays_of(table, later, player)
    }
  }
}
