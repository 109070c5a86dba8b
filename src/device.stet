// The rules that each device follows. A device knows only its own state and the messages that reach
// it. Each step changes that state, adds to the screen, and sends at most one message.
//
// This file has a device's state, and what it does at each tick and each message.
part device/moves, device/dealing, device/collecting

import random
import ./cards { Card }
import ./duties { answers, may_discard, may_draw, may_fold, may_join, resumes_at_once }
import ./game { DeviceId, Table, hand_size, is_winning, weakest_card }
import ./messages { Body, Message, News, Term }
import ./notices { Refusal, Screen, show_changes, standing }
import ./player { Player }
import ./relay { Relay }
import ./reports { reports_truly }
import ./steps {
  adds_record, can_serve, deals_no_more, is_discreet, is_fresh, is_late, is_step, is_truthful,
  keeps_count, keeps_knockout, learns, wanted_by,
}
import ./stock { Holders, Stock, add_hand, add_holders }
import ./takeover { Watch, wait_in_line }
import ./timing { beat_ticks }

pub type Role =
  | idle
  | player(Player)
  | collecting(Records)  // It has taken over, and doesn't have every hand yet.
  | dealing(Stock)
  | retired  // It has seen hands, and another device has taken over since.

pub type Device {
  pub readonly id: DeviceId,
  pub readonly news: News,
  pub readonly role: Role,
  rng: random.Rng,
  relay: Relay,
  watch: Watch = Watch(),
  age: Size = 0,                  // the ticks for which it has been awake
  has_win_to_tell: Bool = false,  // It has won a knockout, and heard from someone who didn't know.
}

// The people at the table agree in person on who deals and who plays, so all begin with that news.
pub fn Device.new(id: DeviceId, news: News, seed: u64) -> Device {
  claim result.id == id and is_fresh(result, news)

  var rng = random.new(seed)
  role: Role = if id == news.term.dealer {
    :dealing(Stock.shuffled(Map(), edit rng))
  } else if news.table.seats.has(id) {
    :player(Player {})
  } else {
    :idle
  }

  Device { id, news, role, rng, relay: Relay(id) }
}

fn Device.message(self, take body: Body) -> Message { Message { from: @id, news: @news, body } }

fn Device.is_seated(self) -> Bool { @news.table.seats.has(@id) }

fn Device.has_folded(self) -> Bool { @news.table.folded.has(@id) }

// Lets one tick pass.
pub fn Device.tick(edit self, edit screen: Screen) -> Message? {
  claim if old @has_win_to_tell { result?.body == :play }
  claim is_step(old self, none, self) and is_truthful(self, result)
  claim keeps_count(old self, none, self) and keeps_knockout(old self, none, self)
  claim is_discreet(self, old screen, screen)
  claim reports_truly(old self, none, self, old screen, screen)

  is_due = @age % beat_ticks == 0
  @age += 1
  @watch.tick()
  if @is_seated() and @watch.has_just_missed_dealer() and not @news.table.is_over() {
    screen.push(:silent(@news.term.dealer))
  }

  if @has_win_to_tell { return @tell_win() }
  routine = if is_due { @routine_message() } else { none }
  routine else @pass_on()
}

fn Device.routine_message(self) -> Message? {
  match @role {
    :dealing(_) => @message(:beat)
    :collecting(_) => @message(:call)
    :player(_) if not @is_seated() => if @news.table.has_room() { @message(:join) } else { none }
    :player(_) => if @watch.misses_dealer() { @message(:alarm) } else { none }
    :idle | :retired => none
  }
}

// A dealer, a successor and a seated player have routine messages that carry their news. Any other
// device has to pass it on.
fn Device.pass_on(edit self) -> Message? {
  if @is_seated() or @role is :collecting(_) | :dealing(_) { return none }

  // A newcomer stops asking once there's no room, and then nobody could tell that it's behind. So
  // it speaks unprompted, and soon enough to leave time for a reply.
  if @role is :player(_) and not @news.table.has_room() { @relay.start_without_rest() }
  if @relay.tick() { @message(:play) } else { none }
}

// Handles a message, and returns the reply.
pub fn Device.receive(edit self, message: Message, edit screen: Screen) -> Message? {
  require message.is_for(@id)
  proved require can_serve(self, message)
  claim is_step(old self, message, self) and is_truthful(self, result)
  claim keeps_count(old self, message, self) and keeps_knockout(old self, message, self)
  claim answers(old self, message, self, result)
  claim resumes_at_once(old self, message, self, result)
  claim if old @has_win_to_tell
      or (@news.table.survivor == @id and message.news.table.survivor is none) {
    result?.body == :play or @has_win_to_tell
  }

  claim is_discreet(self, old screen, screen)
  claim reports_truly(old self, message, self, old screen, screen)

  @learn(message, edit screen)
  @watch.hear(message, @news)
  @listen_for_lag(message)

  // Only messages of the current term move cards. So once a player has answered a successor, no
  // earlier dealer can add to that hand. No dealer can add to a folded one.
  is_current = message.news.term == @news.term
  reply: Message? = match message.body {
    :beat => @remind(message.news)
    :draw(total) => if is_current { @deal(message.from, total, edit screen) } else { none }
    :cards(_, cards) => {
      if is_current and not @has_folded() {
        @take_cards(cards, edit screen)
      } else {
        @drop_cards(message.from, cards, edit screen)
      }

      none
    }
    :play => none
    :join => {
      if edit @role is :player(player) { player.newcomers.push_unique(message.from) }
      none
    }
    :alarm => if @watch.answer_alarm(@id, @role, @news) { @take_over(edit screen) } else { none }
    :call => if is_current { @hand_record() } else { @remind(message.news) }
    :hand(cards, wanted) => {
      if is_current { @collect(message.from, cards, wanted, edit screen) }
      none
    }
  }

  if @news.table.survivor == @id and message.news.table.survivor is none { @has_win_to_tell = true }

  // The last hand may be a folded one, which can come with any message.
  reply else @resume(edit screen) else @tell_win()
}

// Notes whether the sender lacks any news, or else has just told everyone.
fn Device.listen_for_lag(edit self, message: Message) {
  if message.news.is_behind(@news) {
    @relay.hear_someone_behind()
  } else if message.body is :play and not @news.table.seats.has(message.from) {
    @relay.finish()
  } else if message.is_for_all() {
    @relay.hear_routine_news(wait_in_line(@id, @news))
  }
}

// The others can't work out a knockout's win for themselves. A request or a record would carry it
// only to the dealer, so if the reply has to be one of those, this follows at the next tick.
fn Device.tell_win(edit self) -> Message? {
  if not @has_win_to_tell { return none }
  @has_win_to_tell = false
  @message(:play)
}

// Merges a message's news into this device's own, and has the rest of the device keep up with it.
fn Device.learn(edit self, message: Message, edit screen: Screen) {
  claim @id == old @id and learns(old @news, message, @news)
  claim keeps_knockout(old self, message, self)
  claim is_discreet(self, old screen, screen)
  claim reports_truly(old self, none, self, old screen, screen)
  claim match old @role {
    :idle | :player(_) | :retired => identical(@role, old @role)
    :collecting(_) | :dealing(_) if @news.term != old @news.term => @role is :retired
    :collecting(_) => identical(@role, old @role)
    :dealing(earlier) => @role is :dealing(stock)
      and deals_no_more(old self, none, @news, stock.holders)
      and every card: Card {
        stock.holders.get(card) == earlier.holders.get(card)
          or (is_late(earlier.holders, @news, card) and not stock.holders.has(card))
      }
  }

  // Most messages bring nothing new, and comparing is quicker than merging.
  if message.news == @news { return }

  var news = @news.merged(message.news)
  news.table.win_if_last(@id)
  show_changes(@news, news, edit screen)
  @watch.follow(@id, @news, news)
  if news.term != @news.term { @step_down(edit screen) }
  @news = news
  if edit @role is :dealing(stock) { stock.take_back(@news.table.folded, @news.sealed) }
}

// Gives up dealing or collecting, since another device has taken over.
fn Device.step_down(edit self, edit screen: Screen) {
  if @role is not :collecting(_) | :dealing(_) { return }
  @role = :retired
  screen.push(:retired)
}
