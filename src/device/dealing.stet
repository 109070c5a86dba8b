// How cards get from the dealer to a player, though any message may be lost, late or repeated.
part of device

// A player repeats whatever seems to have been lost. This is also how the first hand is asked for.
fn Device.remind(self, theirs: News) -> Message? {
  :player(player) = @role else return none
  if not @is_seated() { return none }
  if player.is_waiting() and not @news.is_paused { return @message(:draw(player.wanted)) }
  if theirs != @news { @message(:play) } else { none }
}

fn Device.deal(edit self, to: DeviceId, total: Int, edit screen: Screen) -> Message? {
  proved require if @role is :dealing(stock) and not @news.table.folded.has(to) {
    stock.can_supply(to, total)
  }

  :dealing(stock) = edit @role else return none

  // A request may be overtaken by its player's fold.
  if @news.table.folded.has(to) { return none }

  dealt = stock.deal_up_to(to, total)
  if not dealt.is_empty() { screen.push(:dealt(to, dealt)) }
  cards = stock.dealt_to(to)
  @message(:cards(to, cards))
}

fn Device.take_cards(edit self, cards: [Card], edit screen: Screen) {
  if not @is_seated() { return }
  :player(player) = edit @role else return
  arrived = cards.filter(card => not player.received.has(card))
  player.received.extend(cards)
  if not arrived.is_empty() { screen.push(:received(arrived, player.hand(@news.table))) }
}

// A late message may only repeat cards that had arrived, and then nothing is lost.
fn Device.drop_cards(self, from: DeviceId, cards: [Card], edit screen: Screen) {
  :player(player) = @role else return
  if cards.any(card => not player.received.has(card)) { screen.push(:dropped_cards(from)) }
}
