// What devices send each other. Any message may be lost, late or repeated, so each states a whole
// fact or a total, and never a change.
import ./cards { Card }
import ./game { DeviceId, Table }
import ./stock { Holders, add_holders }

// One device's spell as dealer. Two that take over at once may pick the same number, so the dealer
// breaks the tie.
pub data Term { number: Size, dealer: DeviceId }

pub fn Term.is_after(self, other: Term) -> Bool {
  @number > other.number or (@number == other.number and @dealer > other.dealer)
}

// All that the sender knows in public, and the folded hands. Every message carries it.
pub data News {
  term: Term,       // the latest that it has heard of
  is_paused: Bool,  // whether that term's dealer is still collecting hands
  table: Table,
  // Every card that had reached a player who has folded. It's here so that it outlasts both that
  // player and the dealer. Only a dealer or a successor reads it.
  sealed: Holders = Map(),
}

pub fn News.opening(dealer: DeviceId, players: [DeviceId], is_knockout: Bool = false) -> News {
  table = Table.new(players, is_knockout)
  News { term: Term { number: 1, dealer }, is_paused: false, table }
}

// A takeover may still be under way when the round turns out to be over.
pub fn News.is_held_up(self) -> Bool { @is_paused and not @table.is_over() }

// Whether this lacks a discard, a seat, a fold, the result or the end of a pause that's in the news
// that it was merged into. The start of a pause doesn't count, since nobody waits for that.
pub fn News.is_behind(self, merged: News) -> Bool {
  @table.events() < merged.table.events() or (@is_held_up() and not merged.is_paused)
}

// Keeps whichever is newer of each part, and the folds of both.
pub fn News.merged(self, other: News) -> News {
  is_later = other.term.is_after(@term) or (other.term == @term and not other.is_paused)
  var table = @table, sealed = @sealed
  table.merge(other.table)
  add_holders(edit sealed, other.sealed)
  News {
    term: if is_later { other.term } else { @term },
    is_paused: if is_later { other.is_paused } else { @is_paused },
    table,
    sealed,
  }
}

pub type Body =
  | beat                                    // The dealer is still here.
  | draw(total: Int)                        // A player asks to be dealt up to this many cards.
  | cards(to: DeviceId, cards: List<Card>)  // These are all that the player has been dealt.
  | play                                    // A device passes on the news.
  | join                                    // A newcomer asks for a seat.
  | alarm                                   // A player can't hear the dealer.
  | call                                    // A successor asks for the players' hand records.
  | hand(cards: List<Card>, wanted: Int)    // A player has had these, and has asked for so many.

pub data Message { from: DeviceId, news: News, body: Body }

// A body without its contents, which is how a script names it.
pub type Kind = beat | draw | cards | play | join | alarm | call | hand

pub fn Message.kind(self) -> Kind {
  match @body {
    :beat => :beat
    :draw(_) => :draw
    :cards(_, _) => :cards
    :play => :play
    :join => :join
    :alarm => :alarm
    :call => :call
    :hand(_, _) => :hand
  }
}

// The one device that the message is for, or none if it's for all.
fn Message.addressee(self) -> DeviceId? {
  match @body {
    :beat | :play | :join | :alarm | :call => none
    :draw(_) | :hand(_, _) => @news.term.dealer
    :cards(to, _) => to
  }
}

pub fn Message.is_for_all(self) -> Bool {
  claim every device: DeviceId {
    if result and device != @from { @is_for(device) }
  }

  @addressee() is none
}

pub fn Message.is_for(self, device: DeviceId) -> Bool {
  device != @from and (@addressee() else device) == device
}
