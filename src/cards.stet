// The 52 playing cards. A card is written as its rank and then its suit, as in 7H or 10C.

pub const deck_size = 52

const ranks: List<Text> = ["A", "2", "3", "4", "5", "6", "7", "8", "9", "10", "J", "Q", "K"]
const suits: List<Text> = ["C", "D", "H", "S"]

// Cards are numbered by suit, and then by rank.
pub type Card = Int where 0 <= it < deck_size

pub fn full_deck() -> List<Card> {
  claim every card: Card { result.count_of(card) == 1 }

  var deck = List<Card>()
  for card in 0..deck_size { deck.push(card) }

  deck
}

pub fn suit(card: Card) -> Int { card / ranks.size }

pub fn card_name(card: Card) -> Text { "{ranks[card % ranks.size]}{suits[suit(card)]}" }

pub fn parse_card(word: Str) -> Card? {
  name = word.upper_ascii()
  full_deck().first_where(card => card_name(card) == name)
}

// Sorts the cards, so that the text says nothing about the order in which they lie.
pub fn card_names(cards: [Card]) -> Text {
  if cards.is_empty() { "nothing" } else { cards.sorted().map(card_name).join(" ") }
}

test "every card's name reads back" {
  card: Card = each(0..deck_size)
  expect parse_card(card_name(card)) == card
}

expect card_names([51, 9, 0, 32]) == "AC 10C 7H KS"
expect card_names([]) == "nothing"
expect parse_card("7h") == 32
expect parse_card(each("", "1H", "7", "H7", "7HH")) is none
