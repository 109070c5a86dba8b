// These tests pass each message by hand.
import ./cards { full_deck }
import ./game { max_players }
import ./takeover { stagger_ticks }
import ./timing { patience_ticks }

const ann = 0
const bo = 1
const dee = 2
const eve = 3
const flo = 4

fn new_device(id: DeviceId) -> Device { Device(id, News.opening(dee, [ann, bo]), seed: 1) }

fn Device.hear(edit self, message: Message?) -> Message? {
  var screen = Screen()
  @receive(message else panic("a message was sent"), edit screen)
}

fn Device.next_message(edit self) -> Message? {
  var screen = Screen()
  for _ in 0..beat_ticks {
    if @tick(edit screen) is some(message) { return message }
  }

  none
}

fn Device.hand(self) -> List<Card> {
  if @role is :player(player) { player.hand(@news.table) } else { [] }
}

// The dealer beats, the player asks for what's missing, and the dealer sends it.
fn serve(edit dealer: Device, edit player: Device) {
  request = player.hear(dealer.next_message())
  _ = player.hear(dealer.hear(request))
}

// ---- Turns and dealing

test "a turn is one draw and then one discard from the hand" {
  var dealer = new_device(dee), player = new_device(ann), screen = Screen()
  serve(edit dealer, edit player)
  expect player.hand().size == 4
  expect player.discard(none, edit screen) fails :not_drawn

  request = player.draw(edit screen)
  expect player.draw(edit screen) fails :already_drawn
  expect player.discard(none, edit screen) fails :card_on_its_way

  _ = player.hear(dealer.hear(request))
  hand = player.hand()
  other = full_deck().first_where(card => not hand.has(card)) else panic("a hand isn't the deck")
  expect player.discard(other, edit screen) fails :not_held

  _ = dealer.hear(player.discard(hand[2], edit screen))
  expect player.hand() == hand.filter(card => card != hand[2])
  expect dealer.news.table.turn() == bo
  expect player.draw(edit screen) fails :out_of_turn
  expect dealer.draw(edit screen) fails :not_playing
}

test "a lost card is sent again, and a repeated one counts once" {
  var dealer = new_device(dee), player = new_device(ann), screen = Screen()
  serve(edit dealer, edit player)
  late = dealer.hear(player.draw(edit screen))
  serve(edit dealer, edit player)
  hand = player.hand()
  _ = player.hear(late)
  expect hand.size == 5 and player.hand() == hand
  expect dealer.role is :dealing(stock) and stock.dealt_to(ann) == hand and stock.pile.size == 47
}

test "a lost discard is repeated when the dealer is heard to be behind" {
  var dealer = new_device(dee), player = new_device(ann), screen = Screen()
  _ = player.hear(dealer.hear(player.draw(edit screen)))
  _ = player.discard(none, edit screen)
  _ = dealer.hear(player.hear(dealer.next_message()))
  expect dealer.news == player.news
  expect player.hear(dealer.next_message()) is none
}

test "cards go only to the player who asked" {
  var dealer = new_device(dee), player = new_device(ann), screen = Screen()
  cards = dealer.hear(player.draw(edit screen)) else panic("the dealer replies")
  expect [ann, bo, dee, eve].filter(id => cards.is_for(id)) == [ann]
}

// ---- Takeovers

fn Device.wait(edit self, ticks: Int) {
  var screen = Screen()
  for _ in 0..ticks { _ = @tick(edit screen) }
}

// Lets the dealer's silence run out, and raises the alarm for as long as the second in line waits.
// Returns the successor's call.
fn raise_alarm(edit player: Device, edit successor: Device) -> Message? {
  player.wait(patience_ticks)
  successor.wait(successor.watch.first_wait(successor.news.term))
  for _ in 0..=stagger_ticks by beat_ticks {
    if successor.hear(player.next_message()) is some(call) { return call }
    successor.wait(beat_ticks)
  }

  none
}

test "a takeover needs both an alarm and a silence, and idle devices wait in line" {
  var player = new_device(ann), first = new_device(eve), second = new_device(flo)
  player.wait(patience_ticks)
  alarm = player.next_message()
  expect first.hear(alarm) is none

  first.wait(patience_ticks)
  second.wait(patience_ticks)
  expect first.role is :idle
  expect first.hear(alarm)?.body == :call and second.hear(alarm) is none

  // It takes six ticks of alarms, and each lasts for three.
  second.wait(100)
  expect second.hear(alarm) is none
  second.wait(beat_ticks - 1)
  expect second.hear(alarm) is none
  second.wait(1)
  expect second.hear(alarm)?.body == :call
}

test "a successor waits for every hand, and leaves them out of the pile" {
  var dealer = new_device(dee), successor = new_device(eve), screen = Screen()
  var first = new_device(ann), second = new_device(bo)
  serve(edit dealer, edit first)
  serve(edit dealer, edit second)
  _ = first.hear(dealer.hear(first.draw(edit screen)))

  call = raise_alarm(edit first, edit successor)
  record = first.hear(call) else panic("a player answers a call")
  expect [ann, bo, dee, eve, flo].filter(id => record.is_for(id)) == [eve]
  expect successor.hear(record) is none and successor.hear(record) is none
  expect first.discard(none, edit screen) fails :paused

  _ = first.hear(successor.hear(second.hear(call)))
  held = first.hand() + second.hand()
  expect held.size == 9
  expect successor.role is :dealing(stock) and (stock.pile + held).sorted() == full_deck()
  expect first.discard(none, edit screen) succeeds
}

test "a card that arrives after the call is dropped, and the successor deals another" {
  var dealer = new_device(dee), successor = new_device(eve), screen = Screen()
  var first = new_device(ann), second = new_device(bo)
  serve(edit dealer, edit first)
  late = dealer.hear(first.draw(edit screen))

  call = raise_alarm(edit first, edit successor)
  _ = successor.hear(first.hear(call))
  _ = first.hear(late)
  expect first.hand().size == 4

  _ = successor.hear(second.hear(call))
  serve(edit successor, edit first)
  expect first.hand().size == 5
  expect successor.role is :dealing(stock) and stock.dealt_to(ann).sorted() == first.hand().sorted()
}

test "a dealer who returns hears of the successor from a player, and stops" {
  var dealer = new_device(dee), successor = new_device(eve), player = new_device(ann)
  call = raise_alarm(edit player, edit successor)
  _ = player.hear(call)
  _ = dealer.hear(player.hear(dealer.next_message()))
  expect dealer.role is :retired and dealer.next_message() is none
}

test "of two successors at once, the one who is later in the list wins" {
  var player = new_device(ann), first = new_device(eve), second = new_device(flo)
  first_call = raise_alarm(edit player, edit first)
  second_call = raise_alarm(edit player, edit second)
  _ = first.hear(second_call)
  _ = second.hear(first_call)
  expect first.role is :retired and second.role is :collecting(_)
}

test "a successor waits for a newcomer whom it first hears of from a record" {
  var dealer = new_device(dee), successor = new_device(eve), newcomer = new_device(flo)
  var first = new_device(ann), second = new_device(bo), screen = Screen()
  _ = first.hear(newcomer.join(edit screen))
  _ = first.hear(dealer.hear(first.draw(edit screen)))
  _ = dealer.hear(first.discard(first.hand()[0], edit screen))  // The suggested card would win.
  serve(edit dealer, edit newcomer)
  expect newcomer.hand().size == 4

  call = raise_alarm(edit second, edit successor)
  _ = successor.hear(second.hear(call))
  _ = successor.hear(first.hear(call))
  expect successor.role is :collecting(records) and records.awaited(successor.news.table) == [flo]

  _ = successor.hear(newcomer.hear(call))
  expect successor.role is :dealing(stock) and stock.pile.size == 52 - 5 - 4
}

test "a record from a successor's earlier takeover isn't trusted in its next" {
  var successor = new_device(eve), rival = new_device(flo), player = new_device(ann)
  call = raise_alarm(edit player, edit successor)
  stale = player.hear(call)
  _ = rival.hear(call)
  _ = successor.hear(raise_alarm(edit player, edit rival))
  expect successor.role is :retired

  _ = raise_alarm(edit player, edit successor)
  _ = successor.hear(stale)
  expect successor.role is :collecting(records) and records.heard.is_empty()
}

test "a successor who learns from a record that the round is over shows the winner" {
  var dealer = new_device(dee), successor = new_device(eve), screen = Screen()
  var first = new_device(ann), second = new_device(bo)
  _ = first.hear(dealer.hear(first.draw(edit screen)))
  _ = first.discard(none, edit screen)
  expect first.news.table.suit_winner == ann

  record = first.hear(raise_alarm(edit second, edit successor)) else panic("a player answers")
  screen.clear()
  _ = successor.receive(record, edit screen)
  expect successor.news.is_paused and screen.has(:won_with_suit(ann))
}

test "once the round is over, nobody misses the dealer, takes over or joins" {
  var dealer = new_device(dee), idle = new_device(eve), player = new_device(ann), screen = Screen()
  _ = player.hear(dealer.hear(player.draw(edit screen)))
  _ = idle.hear(player.discard(none, edit screen))
  expect idle.news.table.suit_winner == ann

  screen.clear()
  for _ in 0..patience_ticks { _ = player.tick(edit screen) }
  expect screen.is_empty()
  expect raise_alarm(edit player, edit idle) is none and idle.role is :idle
  expect idle.join(edit screen) fails :round_over
}

test "an idle device that hears of a successor at second hand gives it time" {
  var player = new_device(ann), successor = new_device(eve), idle = new_device(flo)
  _ = player.hear(raise_alarm(edit player, edit successor))
  expect raise_alarm(edit player, edit idle) is none
  expect idle.news.term.dealer == eve
  expect raise_alarm(edit player, edit idle)?.body == :call
}

test "a successor who can't hear a later one learns of it from a player, and stops" {
  var player = new_device(ann), first = new_device(eve), second = new_device(flo)
  first_call = raise_alarm(edit player, edit first)
  _ = player.hear(raise_alarm(edit player, edit second))
  _ = first.hear(player.hear(first_call))
  expect first.role is :retired
}

test "a late message from an earlier term doesn't show that its sender is still there" {
  var player = new_device(ann), successor = new_device(eve), rival = new_device(flo)
  late = raise_alarm(edit player, edit successor)
  _ = rival.hear(late)
  _ = successor.hear(raise_alarm(edit player, edit rival))
  _ = player.hear(raise_alarm(edit player, edit successor))
  expect player.news.term == Term { number: 4, dealer: eve }

  player.wait(patience_ticks)
  _ = player.hear(late)
  expect player.next_message()?.body == :alarm
}

// ---- Joining

test "a device that has dealt, or has called for hands, can't join" {
  var dealer = new_device(dee), successor = new_device(eve), player = new_device(ann)
  var screen = Screen()
  expect dealer.join(edit screen) fails :has_dealt
  _ = dealer.hear(raise_alarm(edit player, edit successor))
  expect dealer.join(edit screen) fails :has_dealt
  expect successor.join(edit screen) fails :has_dealt
  expect player.join(edit screen) fails :already_playing
}

test "a newcomer gets no cards before a seat, and never takes over" {
  var dealer = new_device(dee), newcomer = new_device(eve), player = new_device(ann)
  var screen = Screen()
  _ = newcomer.join(edit screen)
  expect newcomer.hear(dealer.next_message()) is none
  expect newcomer.draw(edit screen) fails :not_playing
  expect raise_alarm(edit player, edit newcomer) is none
}

test "a join is accepted just when the next discard could seat the newcomer" {
  (dealer, newcomer) = (20, 21)
  players = List.filled_by(each(1..=max_players), id => DeviceId(id))
  var news = News.opening(dealer, players), screen = Screen()
  if each(false, true) { news.table.fold(ann, has_fifth: true) }
  while not news.table.is_over() {
    card = Card(news.table.plays.size)
    var next = copy news.table, device = Device(newcomer, news, seed: 1)
    next.play(card, has_won: false, newcomers: [newcomer])
    if next.seats.has(newcomer) {
      expect device.join(edit screen) succeeds
    } else {
      expect device.join(edit screen) fails :no_room
    }

    news.table.play(card, has_won: false)
  }
}

// ---- Knockouts

// Returns the dealer and both players of a knockout, once the hands are dealt.
fn new_knockout() -> (Device, Device, Device) {
  news = News.opening(dee, [ann, bo], is_knockout: true)
  var dealer = Device(dee, news, seed: 1)
  var first = Device(ann, news, seed: 1), second = Device(bo, news, seed: 1)
  serve(edit dealer, edit first)
  serve(edit dealer, edit second)
  (dealer, first, second)
}

test "a knockout is won on the last player's device, and the others hear of it from there" {
  var (dealer, first, second) = new_knockout()
  var screen = Screen()
  fold = first.fold(edit screen)
  _ = dealer.hear(fold)
  expect not first.news.table.is_over() and not dealer.news.table.is_over()

  screen.clear()
  win = second.receive(fold, edit screen)
  expect screen == [:folded(ann), :won_knockout(bo)] and win?.body == :play
  expect second.next_message() is none
  expect first.hear(win) is none and dealer.hear(win) is none
  expect first.news == second.news and dealer.news == second.news
}

test "if the last two folds of a knockout cross, nobody wins" {
  var (_, first, second) = new_knockout()
  var screen = Screen()
  (one, other) = (first.fold(edit screen), second.fold(edit screen))
  _ = first.hear(other)
  _ = second.hear(one)
  expect standing(first.news.table) == :all_folded and second.news == first.news
}

test "a winner whose reply is for the dealer alone tells everyone at the next tick" {
  var (dealer, first, second) = new_knockout()
  var screen = Screen()
  _ = first.draw(edit screen)
  _ = dealer.hear(second.fold(edit screen))

  request = first.hear(dealer.next_message())
  expect first.news.table.knockout_winner == ann and request?.body == :draw(5)
  expect first.tick(edit screen)?.body == :play and first.next_message() is none

  _ = first.hear(dealer.hear(request))
  expect first.hand().size == 5
  expect first.discard(none, edit screen) fails :round_over
}

// ---- Passing on the news

// Returns the messages that the device sends of its own accord in 30 ticks.
fn Device.messages_soon(edit self) -> List<Body> {
  var screen = Screen(), sent = List<Body>()
  for _ in 0..30 {
    if @tick(edit screen) is some(message) { sent.push(message.body) }
  }

  sent
}

test "an onlooker passes on the news once to whoever lacks it, unless another has first" {
  var (dealer, first, _) = new_knockout()
  var onlooker = Device(eve, dealer.news, seed: 1), other = Device(flo, dealer.news, seed: 1)
  var screen = Screen()
  fold = first.fold(edit screen)
  _ = onlooker.hear(fold)
  _ = other.hear(fold)
  expect onlooker.messages_soon().is_empty()

  beat = dealer.next_message()
  _ = onlooker.hear(beat)
  _ = other.hear(beat)
  expect onlooker.messages_soon() == [:play]
  _ = other.hear(onlooker.message(:play))
  expect other.messages_soon().is_empty()
}

test "an onlooker passes on the end of a pause, and not its start" {
  var dealer = new_device(dee), successor = new_device(eve), onlooker = new_device(flo)
  var first = new_device(ann), second = new_device(bo)
  call = raise_alarm(edit first, edit successor)
  _ = onlooker.hear(call)
  _ = onlooker.hear(dealer.next_message())
  expect onlooker.messages_soon().is_empty()

  _ = successor.hear(first.hear(call))
  _ = onlooker.hear(successor.hear(second.hear(call)))
  first.wait(patience_ticks)
  _ = onlooker.hear(first.next_message())
  expect onlooker.messages_soon() == [:play]
}

test "a newcomer passes on the news between its requests for a seat, and misses none" {
  var (dealer, first, _) = new_knockout()
  var screen = Screen()
  var newcomer = Device(eve, first.fold(edit screen).news, seed: 1)
  _ = newcomer.join(edit screen)
  newcomer.wait(each(0..beat_ticks))
  _ = newcomer.hear(dealer.next_message())
  sent = newcomer.messages_soon()
  expect sent.count(body => body is :join) == 10 and sent.count(body => body is :play) == 1
}
