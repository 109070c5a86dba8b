// The rules for screens: which cards one may name, and when it may say what.
import ./device { Device }
import ./messages { Message, News }
import ./notices { Notice, standing }
import ./steps { has_received, is_host }

// A device that isn't a host shows no cards but its own and the discards.
pub spec fn may_show(device: Device, notice: Notice) -> Bool {
  match notice {
    :dealt(_, _) | :record(_, _, _) => is_host(device)
    :received(cards, hand) => (every card in cards { has_received(device, card) })
      and every card in hand { has_received(device, card) }
    :played(play) => device.news.table.plays.has(play)
    :asked_to_draw | :asked_to_join | :seated(_) | :turn(_) | :won_with_suit(_) | :pile_ran_out =>
      true
    :silent(_) | :took_over(_) | :paused(_) | :waiting_for(_) | :reshuffled(_) => true
    :resumed(_) | :retired | :dropped_cards(_) | :folded(_) | :all_folded | :won_knockout(_) => true
  }
}

// Whether each notice that a step added to the screen is one that the device may show.
pub spec fn is_discreet(device: Device, before: [Notice], after: [Notice]) -> Bool {
  every at, notice in after {
    (at < before.size and notice == before[at]) or may_show(device, notice)
  }
}

// Whether each notice that a step added to the screen fits what happened in that step.
pub spec fn reports_truly(
  before: Device,
  heard: Message?,
  after: Device,
  shown: [Notice],
  screen: [Notice],
) -> Bool {
  every at, notice in screen {
    (at < shown.size and notice == shown[at]) or fits(before, heard, after, notice)
  }
}

// The end of a round is told when the device learns of it, and play never goes on after that. Cards
// are said to be dropped unseen only if one that was sent isn't among the player's.
spec fn fits(before: Device, heard: Message?, after: Device, notice: Notice) -> Bool {
  table = after.news.table
  is_ending = table.is_over() and not before.news.table.is_over()
  match notice {
    :won_with_suit(player) => is_ending and table.suit_winner == player
    :won_knockout(player) => is_ending and table.knockout_winner == player
    :pile_ran_out => is_ending and table.suit_winner is none and table.cards_left() <= 0
    :all_folded => is_ending and table.suit_winner is none and table.cards_left() > 0
    :folded(player) => table.folded.has(player)
      and not before.news.table.folded.has(player)
      and not before.news.table.is_over()
    :turn(player) => not table.is_over() and table.turn() == player
    :silent(_) | :took_over(_) | :paused(_) | :resumed(_) => not table.is_over()
    :dropped_cards(from) => heard is some(message)
      and message.from == from
      and message.body is :cards(_, cards)
      and cards.any(card => not has_received(after, card))
    :asked_to_draw | :asked_to_join | :dealt(_, _) | :received(_, _) | :played(_) => true
    :seated(_) | :record(_, _, _) | :waiting_for(_) | :reshuffled(_) | :retired => true
  }
}

// Whether the notice tells of something that changed from one news to the next.
pub spec fn is_change(before: News, after: News, notice: Notice) -> Bool {
  table = after.table
  is_ending = table.is_over() and not before.table.is_over()
  match notice {
    :played(play) => table.plays.has(play)
    :seated(_) => true
    :folded(player) => table.folded.has(player)
      and not before.table.folded.has(player)
      and not before.table.is_over()
    :won_with_suit(_) | :won_knockout(_) | :pile_ran_out | :all_folded =>
      is_ending and notice == standing(table)
    :turn(player) => not table.is_over() and table.turn() == player
    :paused(_) | :resumed(_) => not table.is_over()
    else => false
  }
}
