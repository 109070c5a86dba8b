// One round: all of the devices, and the messages between them. This module has no say in timing.
// Its caller picks which device acts next, and may deliver a message late, twice or never.
import random
import ./cards { Card }
import ./counting { counts_only }
import ./device { Device }
import ./draws { is_fair, is_fair_message }
import ./game { DeviceId, Move, Table }
import ./history { fits_history, is_in_step }
import ./induction { move_is_valid, sent_is_valid }
import ./invariant { is_sound, is_sound_message }
import ./knockout { is_decided }
import ./messages { Message, News, Term }
import ./notices { Notice, Screen, standing }
import ./preservation { State, grows, observes }
import ./reports { is_discreet, may_show }
import ./steps { has_folded, has_received, is_fresh }
import ./stock { Stock }
import ./supply { is_allowed, is_supplied, pile_is_enough }
import ./tables { shares_knockout }

pub type MessageId = Size

pub type Action = tick | move(Move) | receive(MessageId)

pub type Place = pile | unsettled(DeviceId) | hand(DeviceId) | folded(DeviceId) | discards

// What an observer of every device would know. No device reads it.
pub data Overview {
  table: Table,                     // with every play and fold so far
  term: Term,                       // the latest in which play began
  stock: Stock,                     // as that term's dealer last had it
  history: ProofOnly<List<Table>>,  // the table as it began, and just after each play
}

fn Overview.observe(edit self, device: Device) {
  claim observes(old self, device, self)
  claim @table.is_knockout == old @table.is_knockout
  claim @table.knockout_winner
    == (old @table.knockout_winner else device.news.table.knockout_winner)

  @table.merge(device.news.table)
  @history =
    proof_only(if @history.size == @table.plays.size { @history + [@table] } else { @history })
  if device.role is :dealing(stock) and not @term.is_after(device.news.term) {
    @term = device.news.term
    @stock = stock
  }
}

pub type Round {
  pub readonly devices: List<Device>,
  pub readonly overview: Overview,
  pub readonly mail: Map<MessageId, Message> = Map(),
  next_message: MessageId = 0,
}
  claim is_sound(@devices, @overview)
  claim every _, message in @mail { is_sound_message(@devices, @overview, message) }
  claim is_in_step(@devices, @overview)
  claim every _, message in @mail { fits_history(@overview, message.news.table) }
  claim is_fair(@devices, @overview)
  claim every _, message in @mail { is_fair_message(@devices, @overview, message) }
  claim is_supplied(@devices)
  claim every _, message in @mail { is_allowed(message) }
  claim is_decided(@devices, @overview)
  claim every _, message in @mail { shares_knockout(message.news.table, @overview.table) }

pub fn Round.new(
  people: Size,
  dealer: DeviceId,
  players: [DeviceId],
  is_knockout: Bool,
  edit rng: random.Rng,
) -> Round {
  require dealer < people and players.all(player => player < people and player != dealer)
  claim result.overview.table.is_knockout == is_knockout

  news = News.opening(dealer, players, is_knockout)
  var devices = List<Device>()
  for id in 0..people {
    invariant devices.size == id
    invariant every at, device in devices { device.id == at and is_fresh(device, news) }

    devices.push(Device(id, news, seed: rng.next()))
  }

  :dealing(stock) = devices[dealer].role else panic("the first dealer begins with a pile")
  table = news.table
  Round {
    devices,
    overview: Overview { table, term: news.term, stock, history: proof_only([table]) },
  }
}

// Has one device take one step, and returns the message that it sent.
pub fn Round.act(edit self, id: DeviceId, action: Action, edit screen: Screen) -> MessageId? {
  // A player never becomes a host, nor a host a player, and no card that has arrived, play or fold
  // is taken back.
  claim @devices.size == (old @devices).size
  claim every at, device in old @devices { grows(device, @devices[at]) }
  claim (old @overview.table.plays).is_prefix_of(@overview.table.plays)

  // A round never becomes a knockout, or stops being one.
  claim @overview.table.is_knockout == old @overview.table.is_knockout

  // A folded hand stays as it was, and so does a result.
  claim every at, device in old @devices {
    every card: Card {
      if has_folded(device) {
        has_received(@devices[at], card) == has_received(device, card)
      }
    }
  }

  claim if (old @overview.table).is_over() {
    @overview.table.is_over() and standing(@overview.table) == standing(old @overview.table)
  }

  // A player is shown no card of anyone else's hand.
  claim if id < @devices.size { is_discreet(@devices[id], old screen, screen) }

  // What may be shown now still may be later, so screens can be printed at the end of a tick.
  claim every at, device in old @devices {
    every notice: Notice {
      if may_show(device, notice) { may_show(@devices[at], notice) }
    }
  }

  // A dealer may take a step only if its pile covers what it's asked for.
  spec now = State { devices: @devices, overview: @overview }
  spec heard: Message? = if action is :receive(message) { @mail.get(message) } else { none }
  proof pile_is_enough(now, id, heard)

  edit device = @devices[id]
  sent: Message? = match action {
    :tick => device.tick(edit screen)
    :move(:draw) => device.draw(edit screen)
    :move(:discard(choice)) => device.discard(choice, edit screen)
    :move(:join) => device.join(edit screen)
    :move(:fold) => device.fold(edit screen)
    :receive(message) => device.receive(@mail[message], edit screen)
  }

  @overview.observe(device)

  // The round's claims hold again for the devices and the old messages, and then for any new one.
  spec next = State { devices: @devices, overview: @overview }
  proof move_is_valid(now, id, heard, next, @mail)

  message = try sent
  proof sent_is_valid(next, id, message)
  @mail[@next_message] = message
  @next_message += 1
  @next_message - 1
}

// Frees a message that won't be delivered again.
pub fn Round.forget(edit self, message: MessageId) { @mail.swap_remove(message) }

// Looks for the card in the dealer's pile, on each player's device and among the discards.
pub fn Round.places(self, card: Card) -> List<Place> {
  // Every card is in exactly one place.
  claim result.size == 1

  proof has_one_place(self, card)
  stock = @overview.stock
  in_pile = stock.pile.filter(other => other == card).map(_ => Place.pile)
  discarded = @overview.table.plays.filter(play => play.card == card).map(_ => Place.discards)
  held = @devices.filter(device => holds(device, card)).map(place_of_hand)
  owed = @devices
    .filter(device => is_owed(device, card, stock))
    .map(device => Place.unsettled(device.id))
  in_pile + discarded + held + owed
}

fn holds(device: Device, card: Card) -> Bool {
  device.role is :player(player)
    and player.received.has(card)
    and not device.news.table.is_discarded(card)
}

fn place_of_hand(device: Device) -> Place {
  if device.news.table.folded.has(device.id) { :folded(device.id) } else { :hand(device.id) }
}

// The dealer has dealt the card to this player, and it hasn't arrived.
fn is_owed(device: Device, card: Card, stock: Stock) -> Bool {
  device.role is :player(player)
    and stock.holders.get(card) == device.id
    and not player.received.has(card)
}

proof fn has_one_place(round: Round, card: Card) {
  claim round.overview.stock.pile.count(other => other == card)
      + round.overview.table.plays.count(play => play.card == card)
      + round.devices.count(device => holds(device, card))
      + round.devices.count(device => is_owed(device, card, round.overview.stock))
    == 1

  stock = round.overview.stock
  plays = round.overview.table.plays
  prove stock.pile.count(other => other == card) == stock.pile.count_of(card)
  if stock.holders.get(card) is some(holder) {
    counts_only(round.devices, holder, device => holds(device, card))
    counts_only(round.devices, holder, device => is_owed(device, card, stock))
    if plays.find_where(play => play.card == card) is some(at) {
      counts_only(plays, at, play => play.card == card)
      prove plays[at].player == holder
      prove round.devices[holder].news.table.plays[at] == plays[at]
    } else {
      // No device has a discard that the overview lacks.
      prove not round.devices[holder].news.table.is_discarded(card)
    }
  } else {
    // A card that's still in the pile has reached nobody.
    prove every device in round.devices { not has_received(device, card) }
    prove every play in plays { play.card != card }
  }
}
