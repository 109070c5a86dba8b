// The four moves that a person can try, and why their device may refuse one.
part of device

// Asks for a seat, which the next player to discard will give. From now on this device won't take
// over, since it may have been seated without knowing it.
pub fn Device.join(edit self, edit screen: Screen) -> Message {
  claim succeeds == may_join(old self)
  claim if succeeds { is_step(old self, none, self) and is_truthful(self, result) }
  claim if fails { identical(self, old self) }
  claim keeps_count(old self, none, self) and keeps_knockout(old self, none, self)
  claim is_discreet(self, old screen, screen)
  claim reports_truly(old self, none, self, old screen, screen)

  match @role {
    :idle => {}
    :player(_) if @has_folded() => fail Refusal.has_folded
    :player(_) => fail Refusal.already_playing
    :collecting(_) | :dealing(_) | :retired => fail Refusal.has_dealt
  }

  if @news.table.is_over() { fail Refusal.round_over }

  // A newcomer is seated by the discard that ends a turn.
  if not @news.table.has_room(after_turns: 1) { fail Refusal.no_room }

  @role = :player(Player {})
  screen.push(:asked_to_join)
  @message(:join)
}

// Asks the dealer for this turn's card.
pub fn Device.draw(edit self, edit screen: Screen) -> Message {
  claim succeeds == may_draw(old self)
  claim if succeeds {
    result.body is :draw(total) and total == wanted_by(old self) + 1
  }

  claim if succeeds { is_step(old self, none, self) and is_truthful(self, result) }
  claim if fails { identical(self, old self) }
  claim keeps_count(old self, none, self) and keeps_knockout(old self, none, self)
  claim is_discreet(self, old screen, screen)
  claim reports_truly(old self, none, self, old screen, screen)

  if @draw_refusal() is some(refusal) { fail refusal }

  :player(player) = edit @role else panic("only a player may draw")
  player.wanted += 1
  total = player.wanted
  screen.push(:asked_to_draw)
  @message(:draw(total))
}

// Ends the turn with the chosen card, or else the suggested one. This doesn't need the dealer.
pub fn Device.discard(edit self, choice: Card?, edit screen: Screen) -> Message {
  claim succeeds == may_discard(old self, choice)
  claim if succeeds and choice is some(card) { @news.table.plays.last()?.card == card }
  claim if succeeds { is_step(old self, none, self) and is_truthful(self, result) }
  claim if fails { identical(self, old self) }
  claim keeps_count(old self, none, self) and keeps_knockout(old self, none, self)
  claim is_discreet(self, old screen, screen)
  claim reports_truly(old self, none, self, old screen, screen)

  if @discard_refusal() is some(refusal) { fail refusal }

  :player(player) = @role else panic("only a player may discard")
  hand = player.hand(@news.table)
  card = choice else weakest_card(hand) else panic("a player who has drawn holds a card")
  if not hand.has(card) { fail Refusal.not_held }

  var news = @news
  news.table.play(card, is_winning(hand.filter(kept => kept != card)), player.newcomers)
  show_changes(@news, news, edit screen)
  @news = news
  @message(:play)
}

// Lays the hand face down for the rest of the round. This needs neither the turn nor a dealer, and
// leaves a hand record true, so a pause doesn't stop it.
pub fn Device.fold(edit self, edit screen: Screen) -> Message {
  claim succeeds == may_fold(old self)
  claim if succeeds { @news.table.folded.has(@id) and result.body is :play }
  claim if succeeds { is_step(old self, none, self) and is_truthful(self, result) }
  claim if fails { identical(self, old self) }
  claim keeps_count(old self, none, self) and keeps_knockout(old self, none, self)
  claim is_discreet(self, old screen, screen)
  claim reports_truly(old self, none, self, old screen, screen)

  :player(player) = edit @role else fail Refusal.not_playing
  if move_refusal(@id, @news.table) is some(refusal) { fail refusal }
  if player.received.size < hand_size { fail Refusal.not_dealt_in }

  // A card that's still on its way is no longer wanted.
  player.wanted = player.received.size

  var news = @news
  news.table.fold(@id, has_fifth: player.has_drawn(@id, @news.table))
  add_hand(edit news.sealed, @id, player.received.keys())
  show_changes(@news, news, edit screen)
  @news = news
  @message(:play)
}

pub fn Device.draw_refusal(self) -> Refusal? {
  :player(player) = @role else return :not_playing
  if @turn_refusal() is some(refusal) { return refusal }
  if player.has_drawn(@id, @news.table) { :already_drawn } else { none }
}

pub fn Device.discard_refusal(self) -> Refusal? {
  :player(player) = @role else return :not_playing
  if @turn_refusal() is some(refusal) { return refusal }
  if not player.has_drawn(@id, @news.table) { return :not_drawn }
  if player.is_waiting() { :card_on_its_way } else { none }
}

fn move_refusal(id: DeviceId, table: Table) -> Refusal? {
  if not table.seats.has(id) { return :not_playing }
  if table.folded.has(id) { return :has_folded }
  if table.is_over() { :round_over } else { none }
}

fn Device.turn_refusal(self) -> Refusal? {
  if move_refusal(@id, @news.table) is some(refusal) { return refusal }

  // A hand record that has been sent has to stay true until the pile is rebuilt.
  if @news.is_paused { return :paused }
  if @news.table.turn() != @id { :out_of_turn } else { none }
}
