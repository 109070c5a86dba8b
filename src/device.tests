// These tests pass each message by hand.
import ./cards { full_deck }

const ann = 0
const bo = 1
const dee = 2

fn new_device(id: DeviceId) -> Device {
  Device(id, News { dealer: dee, table: Table.new([ann, bo]) }, seed: 1)
}

fn Device.hear(edit self, message: Message?) -> Message? {
  var screen = Screen()
  @receive(message else panic("a message was sent"), edit screen)
}

fn Device.next_message(edit self) -> Message? {
  for _ in 0..beat_ticks {
    if @tick() is some(message) { return message }
  }

  none
}

fn Device.hand(self) -> List<Card> {
  if @role is :player(player) { player.hand(@news.table) } else { [] }
}

// The dealer beats, the player asks for what's missing, and the dealer sends it.
fn serve(edit dealer: Device, edit player: Device) {
  request = player.hear(dealer.next_message())
  _ = player.hear(dealer.hear(request))
}

test "a turn is one draw and then one discard from the hand" {
  var dealer = new_device(dee), player = new_device(ann), screen = Screen()
  serve(edit dealer, edit player)
  expect player.hand().size == 4
  expect player.discard(none, edit screen) fails :not_drawn

  request = player.draw(edit screen)
  expect player.draw(edit screen) fails :already_drawn
  expect player.discard(none, edit screen) fails :card_on_its_way

  _ = player.hear(dealer.hear(request))
  hand = player.hand()
  other = full_deck().first_where(card => not hand.has(card)) else panic("a hand isn't the deck")
  expect player.discard(other, edit screen) fails :not_held

  _ = dealer.hear(player.discard(hand[2], edit screen))
  expect player.hand() == hand.filter(card => card != hand[2])
  expect dealer.news.table.turn == bo
  expect player.draw(edit screen) fails :out_of_turn
  expect dealer.draw(edit screen) fails :not_playing
}

test "a lost card is sent again, and a repeated one counts once" {
  var dealer = new_device(dee), player = new_device(ann), screen = Screen()
  serve(edit dealer, edit player)
  late = dealer.hear(player.draw(edit screen))
  serve(edit dealer, edit player)
  hand = player.hand()
  _ = player.hear(late)
  expect hand.size == 5 and player.hand() == hand
  expect dealer.role is :dealing(stock) and stock.dealt_to(ann) == hand and stock.pile.size == 47
}

test "a lost discard is repeated when the dealer is heard to be behind" {
  var dealer = new_device(dee), player = new_device(ann), screen = Screen()
  _ = player.hear(dealer.hear(player.draw(edit screen)))
  _ = player.discard(none, edit screen)
  _ = dealer.hear(player.hear(dealer.next_message()))
  expect dealer.news == player.news
  expect player.hear(dealer.next_message()) is none
}

test "cards go only to the player who asked" {
  var dealer = new_device(dee), player = new_device(ann), screen = Screen()
  cards = dealer.hear(player.draw(edit screen)) else panic("the dealer replies")
  expect [ann, bo, dee, 3].filter(id => cards.is_for(id)) == [ann]
}
