// How a successor collects the players' hands, and rebuilds the pile from them.
part of device

// The hand records that a successor has so far.
pub data Records { heard: List<DeviceId> = [], holders: Holders = Map() }

// A fold brings its hand with it, so that player's record isn't needed.
fn Records.needs(self, player: DeviceId, table: Table) -> Bool {
  not @heard.has(player) and not table.folded.has(player)
}

pub fn Records.awaited(self, table: Table) -> List<DeviceId> {
  table.seats.filter(player => @needs(player, table))
}

// Begins a new term, and calls for the hands. src/takeover.stet says when.
fn Device.take_over(edit self, edit screen: Screen) -> Message {
  screen.push(:took_over(@news.term.dealer))
  @news.term = Term { number: @news.term.number + 1, dealer: @id }
  @news.is_paused = true
  @role = :collecting(Records {})
  @message(:call)
}

fn Device.hand_record(self) -> Message? {
  :player(player) = @role else return none
  if not @is_seated() { return none }
  @message(:hand(player.received.keys(), player.wanted))
}

// Adds a player's record, if it's still needed.
fn Device.collect(edit self, player: DeviceId, cards: [Card], wanted: Int, edit screen: Screen) {
  claim @id == old @id and identical(@news, old @news)
  claim is_discreet(self, old screen, screen)
  claim reports_truly(old self, none, self, old screen, screen)
  claim if old @role is :collecting(before) and before.needs(player, @news.table) {
    @role is :collecting(records)
      and records.heard == before.heard + [player]
      and adds_record(before.holders, player, cards, records.holders)
  } else {
    identical(self, old self)
  }

  :collecting(records) = edit @role else return
  if not records.needs(player, @news.table) { return }

  records.heard.push(player)
  add_hand(edit records.holders, player, cards)
  hand = cards.filter(card => not @news.table.is_discarded(card))
  screen.push(:record(player, hand, wanted - cards.size))

  awaited = records.awaited(@news.table)
  if not awaited.is_empty() { screen.push(:waiting_for(awaited)) }
}

// Resumes play if this device is collecting, and has every hand. A draw that never reached its
// player is in no hand, so its card goes back in the pile, and a player who's still in asks again.
fn Device.resume(edit self, edit screen: Screen) -> Message? {
  claim @id == old @id and is_truthful(self, result)
  claim is_discreet(self, old screen, screen)
  claim reports_truly(old self, none, self, old screen, screen)
  claim if old @role is :collecting(records)
      and (every seat in (old @news).table.seats { not records.needs(seat, (old @news).table) }) {
    identical(@news, News { ..old @news, is_paused: false })
      and result?.body == :beat
      and @role is :dealing(stock)
      and every card: Card {
        stock.holders.get(card) == (@news.sealed.get(card) else records.holders.get(card))
      }
  } else {
    identical(self, old self) and result is none
  }

  :collecting(records) = @role else return none
  if not records.awaited(@news.table).is_empty() { return none }

  var holders = records.holders
  add_holders(edit holders, @news.sealed)
  stock = Stock.shuffled(holders, edit @rng)
  screen.push(:reshuffled(stock.pile.size))
  if not @news.table.is_over() { screen.push(standing(@news.table)) }
  @role = :dealing(stock)
  @news.is_paused = false
  @message(:beat)
}
