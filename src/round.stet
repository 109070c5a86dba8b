// One round: all of the devices, and the messages between them. This module has no say in timing.
// Its caller picks which device acts next, and may deliver a message late, twice or never.
import random
import ./cards { Card }
import ./device { Device }
import ./game { DeviceId, Table }
import ./invariant { is_sound, is_sound_message }
import ./messages { Message, News, Term }
import ./notices { Screen }
import ./preservation { State, message_stays_sound, move_is_sound, observes, sent_is_sound }
import ./steps { is_fresh }
import ./stock { Stock }

pub type MessageId = Size

pub type Action = tick | draw | discard(Card?) | join | receive(MessageId)

pub type Place = pile | unsettled(DeviceId) | hand(DeviceId) | discards

// What an observer of every device would know. No device reads it.
pub data Overview {
  table: Table,  // with every play so far
  term: Term,    // the latest in which play began
  stock: Stock,  // as that term's dealer last had it
}

fn Overview.observe(edit self, device: Device) {
  claim observes(old self, device, self)

  if device.news.table.plays.size > @table.plays.size { @table = device.news.table }
  if device.role is :dealing(stock) and not @term.is_after(device.news.term) {
    @term = device.news.term
    @stock = stock
  }
}

pub type Round {
  pub readonly devices: List<Device>,
  pub readonly overview: Overview,
  pub readonly mail: Map<MessageId, Message> = Map(),
  next_message: MessageId = 0,
}
  claim is_sound(@devices, @overview)
  claim every _, message in @mail { is_sound_message(@devices, @overview, message) }

pub fn Round.new(
  people: Size,
  dealer: DeviceId,
  players: [DeviceId],
  edit rng: random.Rng,
) -> Round {
  require dealer < people and players.all(player => player < people and player != dealer)

  news = News.opening(dealer, players)
  var devices = List<Device>()
  for id in 0..people {
    invariant devices.size == id
    invariant every at, device in devices { device.id == at and is_fresh(device, news) }

    devices.push(Device(id, news, seed: rng.next()))
  }

  :dealing(stock) = devices[dealer].role else panic("the first dealer begins with a pile")
  Round { devices, overview: Overview { table: news.table, term: news.term, stock } }
}

// Has one device take one step, and returns the message that it sent.
pub fn Round.act(edit self, id: DeviceId, action: Action, edit screen: Screen) -> MessageId? {
  spec now = State { devices: @devices, overview: @overview }
  spec heard: Message? = if action is :receive(message) { @mail.get(message) } else { none }

  edit device = @devices[id]
  sent: Message? = match action {
    :tick => device.tick(edit screen)
    :draw => device.draw(edit screen)
    :discard(choice) => device.discard(choice, edit screen)
    :join => device.join(edit screen)
    :receive(message) => device.receive(@mail[message], edit screen)
  }

  @overview.observe(device)

  spec next = State { devices: @devices, overview: @overview }
  proof move_is_sound(now, id, heard, next)
  prove every _, message in @mail { is_sound_message(@devices, @overview, message) } by {
    message_stays_sound(now, next, message)
  }

  message = try sent
  proof sent_is_sound(next, id, message)
  @mail[@next_message] = message
  @next_message += 1
  @next_message - 1
}

// Frees a message that won't be delivered again.
pub fn Round.forget(edit self, message: MessageId) { @mail.swap_remove(message) }

// Looks for the card in the dealer's pile, on each player's device and among the discards.
pub fn Round.places(self, card: Card) -> List<Place> {
  var places = List<Place>()
  for each_card in @overview.stock.pile {
    if each_card == card { places.push(:pile) }
  }

  for play in @overview.table.plays {
    if play.card == card { places.push(:discards) }
  }

  for device in @devices {
    :player(player) = device.role else continue
    if player.hand(device.news.table).has(card) { places.push(:hand(device.id)) }
    if @overview.stock.holders.get(card) == device.id and not player.received.has(card) {
      places.push(:unsettled(device.id))
    }
  }

  places
}
