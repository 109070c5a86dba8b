// The rules that each device follows. A device knows only its own state and the messages that reach
// it. Each step changes that state, adds to the screen, and sends at most one message.
//
// This file has a device's state, and what it does at each tick and each message.
part device/moves, device/dealing, device/collecting

import random
import ./cards { Card }
import ./duties { answers, may_discard, may_draw, may_fold, may_join, resumes_at_once }
import ./game { DeviceId, Table, hand_size, is_winning, weakest_card }
import ./messages { Body, Message, News, Term }
import ./notices { Refusal, Screen, show_changes, standing }
import ./player { Player }
import ./relay { Relay, Voice }
import ./reports { is_discreet, reports_truly }
import ./steps {
  adds_record, can_serve, deals_no_more, is_fresh, is_late, is_step, is_truthful, keeps_count,
  keeps_knockout, learns, wanted_by,
}
import ./stock { Holders, Stock, add_hand, add_holders }
import ./takeover { Watch }
import ./timing { beat_ticks }

// An idle device is one that's `idle` or `retired`, and only those take over. An onlooker is an
// idle device, or a newcomer who isn't seated yet.
pub type Role =
  | idle                 // It sits out, and has seen no hand.
  | player(Player)       // It has a seat, or is a newcomer who has asked for one.
  | collecting(Records)  // It has taken over, and doesn't have every hand yet.
  | dealing(Stock)       // It has the pile.
  | retired              // It has dealt or collected, and another device has taken over since.

pub type Device {
  pub readonly id: DeviceId,
  pub readonly news: News,
  pub readonly role: Role,
  rng: random.Rng,
  relay: Relay,
  watch: Watch = Watch(),
  age: Size = 0,  // the ticks for which it has been awake
}

// The people at the table agree in person on who deals and who plays, so all begin with that news.
pub fn Device.new(id: DeviceId, news: News, seed: u64) -> Device {
  claim result.id == id and is_fresh(result, news)

  var rng = random.new(seed)
  role: Role = if id == news.term.dealer {
    :dealing(Stock.shuffled(Map(), edit rng))
  } else if news.table.seats.has(id) {
    :player(Player {})
  } else {
    :idle
  }

  Device { id, news, role, rng, relay: Relay(id) }
}

fn Device.message(self, take body: Body) -> Message { Message { from: @id, news: @news, body } }

fn Device.is_seated(self) -> Bool { @news.table.seats.has(@id) }

fn Device.has_folded(self) -> Bool { @news.table.folded.has(@id) }

// Lets one tick pass.
pub fn Device.tick(edit self, edit screen: Screen) -> Message? {
  claim if old @relay.is_urgent { result?.body == :play }
  claim is_step(old self, none, self) and is_truthful(self, result)
  claim keeps_count(old self, none, self) and keeps_knockout(old self, none, self)
  claim is_discreet(self, old screen, screen)
  claim reports_truly(old self, none, self, old screen, screen)

  is_due = @age % beat_ticks == 0
  @age += 1
  @watch.tick()
  if @watch.has_just_missed_dealer() and @is_seated() and not @news.table.is_over() {
    screen.push(:silent(@news.term.dealer))
  }

  routine = if is_due { @routine_message() } else { none }
  voice: Voice = if routine is none { @voice() } else { :routine }
  if @relay.tick(voice) { @message(:play) } else { routine }
}

fn Device.routine_message(self) -> Message? {
  match @role {
    :dealing(_) => @message(:beat)
    :collecting(_) => @message(:call)
    :player(_) if not @is_seated() => if @news.table.has_room() { @message(:join) } else { none }
    :player(_) => if @watch.misses_dealer() { @message(:alarm) } else { none }
    :idle | :retired => none
  }
}

// How this device's news gets out, at a tick when it has no routine message to send.
fn Device.voice(self) -> Voice {
  match @role {
    :idle | :retired => :prompted
    :collecting(_) | :dealing(_) => :routine
    :player(_) if @is_seated() => :routine
    // A newcomer stops asking for a seat once there's no room.
    :player(_) => if @news.table.has_room() { :prompted } else { :unprompted }
  }
}

// Handles a message, and returns the reply.
pub fn Device.receive(edit self, message: Message, edit screen: Screen) -> Message? {
  require message.is_for(@id)
  proved require can_serve(self, message)
  claim is_step(old self, message, self) and is_truthful(self, result)
  claim keeps_count(old self, message, self) and keeps_knockout(old self, message, self)
  claim answers(old self, message, self, result)
  claim resumes_at_once(old self, message, self, result)
  claim if old @relay.is_urgent
      or (@news.table.knockout_winner == @id and message.news.table.knockout_winner is none) {
    result?.body == :play or @relay.is_urgent
  }

  claim is_discreet(self, old screen, screen)
  claim reports_truly(old self, message, self, old screen, screen)

  @learn(message, edit screen)
  @watch.hear(message, @news)
  @relay.hear(@id, message, @news)

  // Only messages of the current term move cards. So once a player has answered a successor, no
  // earlier dealer can add to that hand. No dealer can add to a folded one.
  is_current = message.news.term == @news.term
  reply: Message? = match message.body {
    :beat => @remind(message.news)
    :draw(total) => if is_current { @deal(message.from, total, edit screen) } else { none }
    :cards(_, cards) => {
      if is_current and not @has_folded() {
        @take_cards(cards, edit screen)
      } else {
        @drop_cards(message.from, cards, edit screen)
      }

      none
    }
    :play => none
    :join => {
      if edit @role is :player(player) { player.newcomers.push_unique(message.from) }
      none
    }
    :alarm => if @watch.answer_alarm(@id, @role, @news) { @take_over(edit screen) } else { none }
    :call => if is_current { @hand_record() } else { @remind(message.news) }
    :hand(cards, wanted) => {
      if is_current { @collect(message.from, cards, wanted, edit screen) }
      none
    }
  }

  // The last hand may be a folded one, which can come with any message. Urgent news waits for the
  // next tick if there's another reply, since that may go only to the dealer.
  reply else @resume(edit screen) else if @relay.take_urgent() { @message(:play) } else { none }
}

// Merges a message's news into this device's own, and has the rest of the device keep up with it.
fn Device.learn(edit self, message: Message, edit screen: Screen) {
  claim @id == old @id and learns(old @news, message, @news)
  claim keeps_knockout(old self, message, self)
  claim is_discreet(self, old screen, screen)
  claim reports_truly(old self, none, self, old screen, screen)
  claim match old @role {
    :idle | :player(_) | :retired => identical(@role, old @role)
    :collecting(_) | :dealing(_) if @news.term != old @news.term => @role is :retired
    :collecting(_) => identical(@role, old @role)
    :dealing(earlier) => @role is :dealing(stock)
      and deals_no_more(old self, none, @news, stock.holders)
      and every card: Card {
        stock.holders.get(card) == earlier.holders.get(card)
          or (is_late(earlier.holders, @news, card) and not stock.holders.has(card))
      }
  }

  // Most messages bring nothing new, and comparing is quicker than merging.
  if message.news == @news { return }

  var news = @news.merged(message.news)
  news.table.win_if_last(@id)
  show_changes(@news, news, edit screen)
  @watch.follow(@id, @news, news)
  if news.term != @news.term { @step_down(edit screen) }
  @news = news
  if edit @role is :dealing(stock) { stock.take_back(@news.table.folded, @news.sealed) }
}

// Gives up dealing or collecting, since another device has taken over.
fn Device.step_down(edit self, edit screen: Screen) {
  if @role is not :collecting(_) | :dealing(_) { return }
  @role = :retired
  screen.push(:retired)
}
