// The rules that each device follows. A device knows only its own state and the messages that reach
// it. Each step changes that state, adds to the screen, and sends at most one message.
import random
import ./cards { Card }
import ./duties { answers, may_discard, may_draw, may_fold, may_join, resumes_at_once }
import ./game { DeviceId, Table, hand_size, is_winning, weakest_card }
import ./messages { Body, Message, News, Term }
import ./notices { Refusal, Screen, standing }
import ./player { Player }
import ./relay { Relay }
import ./reports { is_change, reports_truly }
import ./steps {
  adds_record, can_serve, deals_no_more, is_discreet, is_fresh, is_late, is_step, is_truthful,
  keeps_count, keeps_knockout, learns, wanted_by,
}
import ./stock { Holders, Stock, add_hand, add_holders }
import ./takeover { Watch, wait_in_line }
import ./timing { beat_ticks }

pub type Role =
  | idle
  | player(Player)
  | collecting(Records)  // It has taken over, and doesn't have every hand yet.
  | dealing(Stock)
  | retired  // It has seen hands, and another device has taken over since.

// The hand records that a successor has so far.
pub data Records { heard: List<DeviceId> = [], holders: Holders = Map() }

// A fold brings its hand with it, so that player's record isn't needed.
fn Records.needs(self, player: DeviceId, table: Table) -> Bool {
  not @heard.has(player) and not table.folded.has(player)
}

pub fn Records.missing(self, table: Table) -> List<DeviceId> {
  table.seats.filter(player => @needs(player, table))
}

pub type Device {
  pub readonly id: DeviceId,
  pub readonly news: News,
  pub readonly role: Role,
  rng: random.Rng,
  relay: Relay,
  watch: Watch = Watch(),
  age: Size = 0,                  // the ticks for which it has been awake
  has_win_to_tell: Bool = false,  // It has won a knockout, and heard from someone who didn't know.
}

// The people at the table agree in person on who deals and who plays, so all begin with that news.
pub fn Device.new(id: DeviceId, news: News, seed: u64) -> Device {
  claim result.id == id and is_fresh(result, news)

  var rng = random.new(seed)
  role: Role = if id == news.term.dealer {
    :dealing(Stock.shuffled(Map(), edit rng))
  } else if news.table.seats.has(id) {
    :player(Player {})
  } else {
    :idle
  }

  Device { id, news, role, rng, relay: Relay(id) }
}

fn Device.message(self, take body: Body) -> Message { Message { from: @id, news: @news, body } }

fn Device.is_seated(self) -> Bool { @news.table.seats.has(@id) }

fn Device.has_folded(self) -> Bool { @news.table.folded.has(@id) }

// Lets one tick pass.
pub fn Device.tick(edit self, edit screen: Screen) -> Message? {
  claim if old @has_win_to_tell { result?.body == :play }
  claim is_step(old self, none, self) and is_truthful(self, result)
  claim keeps_count(old self, none, self) and keeps_knockout(old self, none, self)
  claim is_discreet(self, old screen, screen)
  claim reports_truly(old self, none, self, old screen, screen)

  is_due = @age % beat_ticks == 0
  @age += 1
  @watch.tick()
  if @is_seated() and @watch.has_just_missed_dealer() and not @news.table.is_over() {
    screen.push(:silent(@news.term.dealer))
  }

  if @has_win_to_tell { return @tell_win() }
  routine = if is_due { @routine_message() } else { none }
  routine else @pass_on()
}

fn Device.routine_message(self) -> Message? {
  match @role {
    :dealing(_) => @message(:beat)
    :collecting(_) => @message(:call)
    :player(_) if not @is_seated() => if @news.table.has_room() { @message(:join) } else { none }
    :player(_) => if @watch.misses_dealer() { @message(:alarm) } else { none }
    :idle | :retired => none
  }
}

// A dealer, a successor and a seated player have routine messages that carry their news. Any other
// device has to pass it on.
fn Device.pass_on(edit self) -> Message? {
  if @is_seated() or @role is :collecting(_) | :dealing(_) { return none }

  // A newcomer stops asking once there's no room, and then nobody could tell that it's behind. So
  // it speaks unprompted, and soon enough to leave time for a reply.
  if @role is :player(_) and not @news.table.has_room() { @relay.start_without_rest() }
  if @relay.tick() { @message(:play) } else { none }
}

// Asks for a seat, which the next player to discard will give. From now on this device won't take
// over, since it may have been seated without knowing it.
pub fn Device.join(edit self, edit screen: Screen) -> Message {
  claim succeeds == may_join(old self)
  claim if succeeds { is_step(old self, none, self) and is_truthful(self, result) }
  claim if fails { identical(self, old self) }
  claim keeps_count(old self, none, self) and keeps_knockout(old self, none, self)
  claim is_discreet(self, old screen, screen)
  claim reports_truly(old self, none, self, old screen, screen)

  match @role {
    :idle => {}
    :player(_) if @has_folded() => fail Refusal.has_folded
    :player(_) => fail Refusal.already_playing
    :collecting(_) | :dealing(_) | :retired => fail Refusal.has_dealt
  }

  if @news.table.is_over() { fail Refusal.round_over }
  if not @news.table.has_room_after_turn() { fail Refusal.no_room }

  @role = :player(Player {})
  screen.push(:asked_to_join)
  @message(:join)
}

// Asks the dealer for this turn's card.
pub fn Device.draw(edit self, edit screen: Screen) -> Message {
  claim succeeds == may_draw(old self)
  claim if succeeds {
    result.body is :draw(total) and total == wanted_by(old self) + 1
  }

  claim if succeeds { is_step(old self, none, self) and is_truthful(self, result) }
  claim if fails { identical(self, old self) }
  claim keeps_count(old self, none, self) and keeps_knockout(old self, none, self)
  claim is_discreet(self, old screen, screen)
  claim reports_truly(old self, none, self, old screen, screen)

  if @draw_refusal() is some(refusal) { fail refusal }

  :player(player) = edit @role else panic("only a player may draw")
  player.wanted += 1
  total = player.wanted
  screen.push(:asked_to_draw)
  @message(:draw(total))
}

// Ends the turn with the chosen card, or else the suggested one. This doesn't need the dealer.
pub fn Device.discard(edit self, choice: Card?, edit screen: Screen) -> Message {
  claim succeeds == may_discard(old self, choice)
  claim if succeeds and choice is some(card) { @news.table.plays.last()?.card == card }
  claim if succeeds { is_step(old self, none, self) and is_truthful(self, result) }
  claim if fails { identical(self, old self) }
  claim keeps_count(old self, none, self) and keeps_knockout(old self, none, self)
  claim is_discreet(self, old screen, screen)
  claim reports_truly(old self, none, self, old screen, screen)

  if @discard_refusal() is some(refusal) { fail refusal }

  :player(player) = @role else panic("only a player may discard")
  hand = player.hand(@news.table)
  card = choice else weakest_card(hand) else panic("a player who has drawn holds a card")
  if not hand.has(card) { fail Refusal.not_held }

  var news = @news
  news.table.play(card, is_winning(hand.filter(kept => kept != card)), player.newcomers)
  show_changes(@news, news, edit screen)
  @news = news
  @message(:play)
}

// Lays the hand face down for the rest of the round. This needs neither the turn nor a dealer, and
// leaves a hand record true, so a pause doesn't stop it.
pub fn Device.fold(edit self, edit screen: Screen) -> Message {
  claim succeeds == may_fold(old self)
  claim if succeeds { @news.table.folded.has(@id) and result.body is :play }
  claim if succeeds { is_step(old self, none, self) and is_truthful(self, result) }
  claim if fails { identical(self, old self) }
  claim keeps_count(old self, none, self) and keeps_knockout(old self, none, self)
  claim is_discreet(self, old screen, screen)
  claim reports_truly(old self, none, self, old screen, screen)

  :player(player) = edit @role else fail Refusal.not_playing
  if move_refusal(@id, @news.table) is some(refusal) { fail refusal }
  if player.received.size < hand_size { fail Refusal.not_dealt_in }

  // A card that's still on its way is no longer wanted.
  player.wanted = player.received.size

  var news = @news
  news.table.fold(@id, has_fifth: player.has_drawn(@id, @news.table))
  add_hand(edit news.sealed, @id, player.received.keys())
  show_changes(@news, news, edit screen)
  @news = news
  @message(:play)
}

pub fn Device.draw_refusal(self) -> Refusal? {
  :player(player) = @role else return :not_playing
  if @turn_refusal() is some(refusal) { return refusal }
  if player.has_drawn(@id, @news.table) { :already_drawn } else { none }
}

pub fn Device.discard_refusal(self) -> Refusal? {
  :player(player) = @role else return :not_playing
  if @turn_refusal() is some(refusal) { return refusal }
  if not player.has_drawn(@id, @news.table) { return :not_drawn }
  if player.is_waiting() { :card_on_its_way } else { none }
}

fn move_refusal(id: DeviceId, table: Table) -> Refusal? {
  if not table.seats.has(id) { return :not_playing }
  if table.folded.has(id) { return :has_folded }
  if table.is_over() { :round_over } else { none }
}

fn Device.turn_refusal(self) -> Refusal? {
  if move_refusal(@id, @news.table) is some(refusal) { return refusal }

  // A hand record that has been sent has to stay true until the pile is rebuilt.
  if @news.is_paused { return :paused }
  if @news.table.turn() != @id { :out_of_turn } else { none }
}

// Handles a message, and returns the reply.
pub fn Device.receive(edit self, message: Message, edit screen: Screen) -> Message? {
  require message.is_for(@id)
  proved require can_serve(self, message)
  claim is_step(old self, message, self) and is_truthful(self, result)
  claim keeps_count(old self, message, self) and keeps_knockout(old self, message, self)
  claim answers(old self, message, self, result)
  claim resumes_at_once(old self, message, self, result)
  claim if old @has_win_to_tell
      or (@news.table.survivor == @id and message.news.table.survivor is none) {
    result?.body == :play or @has_win_to_tell
  }

  claim is_discreet(self, old screen, screen)
  claim reports_truly(old self, message, self, old screen, screen)

  @learn(message, edit screen)
  @watch.hear(message, @news)
  @listen_for_lag(message)

  // Only messages of the current term move cards. So once a player has answered a successor, no
  // earlier dealer can add to that hand. No dealer can add to a folded one.
  is_current = message.news.term == @news.term
  reply: Message? = match message.body {
    :beat => @remind(message.news)
    :draw(total) => if is_current { @deal(message.from, total, edit screen) } else { none }
    :cards(_, cards) => {
      if is_current and not @has_folded() {
        @take_cards(cards, edit screen)
      } else {
        @drop_cards(message.from, cards, edit screen)
      }

      none
    }
    :play => none
    :join => {
      if edit @role is :player(player) { player.newcomers.push_unique(message.from) }
      none
    }
    :alarm => if @watch.answer_alarm(@id, @role, @news) { @take_over(edit screen) } else { none }
    :call => if is_current { @hand_record() } else { @remind(message.news) }
    :hand(cards, wanted) => {
      if is_current { @collect(message.from, cards, wanted, edit screen) }
      none
    }
  }

  if @news.table.survivor == @id and message.news.table.survivor is none { @has_win_to_tell = true }

  // The last hand may be a folded one, which can come with any message.
  reply else @resume(edit screen) else @tell_win()
}

// Notes whether the sender lacks any news, or else has just told everyone.
fn Device.listen_for_lag(edit self, message: Message) {
  if message.news.is_behind(@news) {
    @relay.hear_someone_behind()
  } else if message.body is :play and not @news.table.seats.has(message.from) {
    @relay.finish()
  } else if message.is_for_all() {
    @relay.hear_routine_news(wait_in_line(@id, @news))
  }
}

// The others can't work out a knockout's win for themselves. A request or a record would carry it
// only to the dealer, so if the reply has to be one of those, this follows at the next tick.
fn Device.tell_win(edit self) -> Message? {
  if not @has_win_to_tell { return none }
  @has_win_to_tell = false
  @message(:play)
}

// Merges a message's news into this device's own, and has the rest of the device keep up with it.
fn Device.learn(edit self, message: Message, edit screen: Screen) {
  claim @id == old @id and learns(old @news, message, @news)
  claim keeps_knockout(old self, message, self)
  claim is_discreet(self, old screen, screen)
  claim reports_truly(old self, none, self, old screen, screen)
  claim match old @role {
    :idle | :player(_) | :retired => identical(@role, old @role)
    :collecting(_) | :dealing(_) if @news.term != old @news.term => @role is :retired
    :collecting(_) => identical(@role, old @role)
    :dealing(earlier) => @role is :dealing(stock)
      and deals_no_more(old self, none, @news, stock.holders)
      and every card: Card {
        stock.holders.get(card) == earlier.holders.get(card)
          or (is_late(earlier.holders, @news, card) and not stock.holders.has(card))
      }
  }

  // Most messages bring nothing new, and comparing is quicker than merging.
  if message.news == @news { return }

  var news = @news.merged(message.news)
  news.table.win_if_last(@id)
  show_changes(@news, news, edit screen)
  @watch.follow(@id, @news, news)
  if news.term != @news.term { @step_down(edit screen) }
  @news = news
  if edit @role is :dealing(stock) { stock.take_back(@news.table.folded, @news.sealed) }
}

// Gives up dealing or collecting, since another device has taken over.
fn Device.step_down(edit self, edit screen: Screen) {
  if @role is not :collecting(_) | :dealing(_) { return }
  @role = :retired
  screen.push(:retired)
}

fn show_changes(before: News, after: News, edit screen: Screen) {
  claim every at, notice in screen {
    (at < (old screen).size and notice == (old screen)[at]) or is_change(before, after, notice)
  }

  plays = after.table.plays[before.table.plays.size..]
  for play in plays { screen.push(:played(play)) }
  for player in after.table.seats {
    if not before.table.seats.has(player) { screen.push(:seated(player)) }
  }

  folds = after.table.seats.filter(player => {
    after.table.folded.has(player) and not before.table.folded.has(player)
  })

  if not before.table.is_over() {
    for player in folds { screen.push(:folded(player)) }
  }

  // A takeover may outlast the round, but then it has no play to pause or resume.
  if after.table.is_over() {
    if not before.table.is_over() { screen.push(standing(after.table)) }
    return
  }

  is_handover = after.term != before.term or after.is_paused != before.is_paused
  dealer = after.term.dealer
  if is_handover {
    screen.push(if after.is_paused { :paused(dealer) } else { :resumed(dealer) })
  }

  is_new_turn = plays.size > 0 or (folds.size > 0 and after.table.turn() != before.table.turn())
  if (is_handover or is_new_turn) and not after.is_paused { screen.push(standing(after.table)) }
}

// A player repeats whatever seems to have been lost. This is also how the first hand is asked for.
fn Device.remind(self, theirs: News) -> Message? {
  :player(player) = @role else return none
  if not @is_seated() { return none }
  if player.is_waiting() and not @news.is_paused { return @message(:draw(player.wanted)) }
  if theirs != @news { @message(:play) } else { none }
}

fn Device.deal(edit self, to: DeviceId, total: Int, edit screen: Screen) -> Message? {
  proved require if @role is :dealing(stock) and not @news.table.folded.has(to) {
    stock.can_supply(to, total)
  }

  :dealing(stock) = edit @role else return none

  // A request may be overtaken by its player's fold.
  if @news.table.folded.has(to) { return none }

  dealt = stock.deal_up_to(to, total)
  if not dealt.is_empty() { screen.push(:dealt(to, dealt)) }
  cards = stock.dealt_to(to)
  @message(:cards(to, cards))
}

fn Device.take_cards(edit self, cards: [Card], edit screen: Screen) {
  if not @is_seated() { return }
  :player(player) = edit @role else return
  arrived = cards.filter(card => not player.received.has(card))
  player.received.extend(cards)
  if not arrived.is_empty() { screen.push(:received(arrived, player.hand(@news.table))) }
}

// A late message may only repeat cards that had arrived, and then nothing is lost.
fn Device.drop_cards(self, from: DeviceId, cards: [Card], edit screen: Screen) {
  :player(player) = @role else return
  if cards.any(card => not player.received.has(card)) { screen.push(:dropped_cards(from)) }
}

// Begins a new term, and calls for the hands. src/takeover.stet says when.
fn Device.take_over(edit self, edit screen: Screen) -> Message {
  screen.push(:took_over(@news.term.dealer))
  @news.term = Term { number: @news.term.number + 1, dealer: @id }
  @news.is_paused = true
  @role = :collecting(Records {})
  @message(:call)
}

fn Device.hand_record(self) -> Message? {
  :player(player) = @role else return none
  if not @is_seated() { return none }
  @message(:hand(player.received.keys(), player.wanted))
}

// Adds a player's record, if it's still needed.
fn Device.collect(edit self, player: DeviceId, cards: [Card], wanted: Int, edit screen: Screen) {
  claim @id == old @id and identical(@news, old @news)
  claim is_discreet(self, old screen, screen)
  claim reports_truly(old self, none, self, old screen, screen)
  claim if old @role is :collecting(before) and before.needs(player, @news.table) {
    @role is :collecting(records)
      and records.heard == before.heard + [player]
      and adds_record(before.holders, player, cards, records.holders)
  } else {
    identical(self, old self)
  }

  :collecting(records) = edit @role else return
  if not records.needs(player, @news.table) { return }

  records.heard.push(player)
  add_hand(edit records.holders, player, cards)
  hand = cards.filter(card => not @news.table.is_discarded(card))
  screen.push(:record(player, hand, wanted - cards.size))

  missing = records.missing(@news.table)
  if not missing.is_empty() { screen.push(:waiting_for(missing)) }
}

// Resumes play if this device is collecting, and has every hand. A draw that never reached its
// player is in no hand, so its card goes back in the pile, and a player who's still in asks again.
fn Device.resume(edit self, edit screen: Screen) -> Message? {
  claim @id == old @id and is_truthful(self, result)
  claim is_discreet(self, old screen, screen)
  claim reports_truly(old self, none, self, old screen, screen)
  claim if old @role is :collecting(records)
      and (every seat in (old @news).table.seats { not records.needs(seat, (old @news).table) }) {
    identical(@news, News { ..old @news, is_paused: false })
      and result?.body == :beat
      and @role is :dealing(stock)
      and every card: Card {
        stock.holders.get(card) == (@news.sealed.get(card) else records.holders.get(card))
      }
  } else {
    identical(self, old self) and result is none
  }

  :collecting(records) = @role else return none
  if not records.missing(@news.table).is_empty() { return none }

  var holders = records.holders
  add_holders(edit holders, @news.sealed)
  stock = Stock.shuffled(holders, edit @rng)
  screen.push(:reshuffled(stock.pile.size))
  if not @news.table.is_over() { screen.push(standing(@news.table)) }
  @role = :dealing(stock)
  @news.is_paused = false
  @message(:beat)
}
