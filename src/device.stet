// The rules that each device follows. A device knows only its own state and the messages that reach
// it. Each step changes that state, adds to the screen, and sends at most one message.
import random
import ./cards { Card }
import ./game { DeviceId, Table, is_winning, weakest_card }
import ./messages { Body, Message, News }
import ./notices { Refusal, Screen, standing }
import ./player { Player }
import ./stock { Stock }

// A device repeats itself once in this many ticks. That's longer than a request and its reply take.
const beat_ticks = 3

pub type Role = idle | player(Player) | dealing(Stock)

pub type Device {
  pub readonly id: DeviceId,
  pub readonly news: News,
  pub readonly role: Role,
  rng: random.Rng,
  age: Size = 0,  // the ticks for which it has been awake
}

// The people at the table agree in person on who deals and who plays, so all begin with that news.
pub fn Device.new(id: DeviceId, news: News, seed: u64) -> Device {
  var rng = random.new(seed)
  role: Role = if id == news.dealer {
    :dealing(Stock.shuffled(Map(), edit rng))
  } else if news.table.seats.has(id) {
    :player(Player {})
  } else {
    :idle
  }

  Device { id, news, role, rng }
}

fn Device.message(self, take body: Body) -> Message { Message { from: @id, news: @news, body } }

// Lets one tick pass.
pub fn Device.tick(edit self) -> Message? {
  is_due = @age % beat_ticks == 0
  @age += 1
  if is_due and @role is :dealing(_) { @message(:beat) } else { none }
}

// Asks the dealer for this turn's card.
pub fn Device.draw(edit self, edit screen: Screen) -> Message {
  :player(player) = edit @role else fail Refusal.not_playing
  check_turn(@id, @news)
  if player.has_drawn(@id, @news.table) { fail Refusal.already_drawn }

  player.wanted += 1
  total = player.wanted
  screen.push(:asked_to_draw)
  @message(:draw(total))
}

// Ends the turn with the chosen card, or else the suggested one. This doesn't need the dealer.
pub fn Device.discard(edit self, choice: Card?, edit screen: Screen) -> Message {
  :player(player) = @role else fail Refusal.not_playing
  check_turn(@id, @news)
  if not player.has_drawn(@id, @news.table) { fail Refusal.not_drawn }
  if player.is_waiting() { fail Refusal.card_on_its_way }

  hand = player.hand(@news.table)
  card = choice else weakest_card(hand) else panic("a player who has drawn holds a card")
  if not hand.has(card) { fail Refusal.not_held }

  var table = @news.table
  table.play(card, has_won: is_winning(hand.filter(kept => kept != card)))
  show_plays(@news.table, table, edit screen)
  @news.table = table
  @message(:play)
}

fn check_turn(id: DeviceId, news: News) {
  if news.table.is_over() { fail Refusal.round_over }
  if news.table.turn != id { fail Refusal.out_of_turn }
}

// Handles a message, and returns the reply.
pub fn Device.receive(edit self, message: Message, edit screen: Screen) -> Message? {
  require message.is_for(@id)

  @learn(message.news, edit screen)
  match message.body {
    :beat => @remind(message.news)
    :draw(total) => @deal(message.from, total, edit screen)
    :cards(_, cards) => {
      @take_cards(cards, edit screen)
      none
    }
    :play => none
  }
}

fn Device.learn(edit self, news: News, edit screen: Screen) {
  if news.table.plays.size > @news.table.plays.size {
    show_plays(@news.table, news.table, edit screen)
    @news.table = news.table
  }
}

fn show_plays(before: Table, after: Table, edit screen: Screen) {
  for play in after.plays[before.plays.size..] { screen.push(:played(play)) }
  screen.push(standing(after))
}

// A player repeats whatever seems to have been lost. This is also how the first hand is asked for.
fn Device.remind(self, theirs: News) -> Message? {
  :player(player) = @role else return none
  if player.is_waiting() { return @message(:draw(player.wanted)) }
  if theirs.table.plays.size < @news.table.plays.size { @message(:play) } else { none }
}

fn Device.deal(edit self, to: DeviceId, total: Int, edit screen: Screen) -> Message? {
  :dealing(stock) = edit @role else return none
  dealt = stock.deal_up_to(to, total)
  if not dealt.is_empty() { screen.push(:dealt(to, dealt)) }
  cards = stock.dealt_to(to)
  @message(:cards(to, cards))
}

fn Device.take_cards(edit self, cards: [Card], edit screen: Screen) {
  :player(player) = edit @role else return
  arrived = cards.filter(card => not player.received.has(card))
  player.received.extend(cards)
  if not arrived.is_empty() { screen.push(:received(arrived, player.hand(@news.table))) }
}
