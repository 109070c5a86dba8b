// What only a player's own device knows. A newcomer is a player from the moment that they ask.
import ./cards { Card }
import ./game { DeviceId, Table, hand_size }

pub data Player {
  received: Set<Card> = Set(),  // every card that has arrived this round, even if since discarded
  wanted: Int = hand_size,  // how many have been asked for
  newcomers: List<DeviceId> = [],  // who has asked for a seat
}

pub fn Player.hand(self, table: Table) -> List<Card> {
  claim every card: Card {
    result.has(card) == (@received.has(card) and not table.is_discarded(card))
  }

  @received.keys().filter(card => not table.is_discarded(card))
}

pub fn Player.is_waiting(self) -> Bool { @received.size < @wanted }

pub fn Player.has_drawn(self, id: DeviceId, table: Table) -> Bool {
  @wanted > hand_size + table.turns_taken(id)
}
