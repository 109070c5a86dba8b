// When a screen may say what. Which cards it may name is in src/steps.stet.
import ./device { Device }
import ./notices { Notice }

// Whether each notice that a step added to the screen fits what happened in that step.
pub spec fn reports_truly(
  before: Device,
  after: Device,
  shown: [Notice],
  screen: [Notice],
) -> Bool {
  every at, notice in screen {
    (at < shown.size and notice == shown[at]) or fits(before, after, notice)
  }
}

// The end of a round is told when the device learns of it, and play never goes on after that.
spec fn fits(before: Device, after: Device, notice: Notice) -> Bool {
  table = after.news.table
  is_ending = table.is_over() and not before.news.table.is_over()
  match notice {
    :won(player) => is_ending and table.winner == player
    :pile_ran_out => is_ending and table.winner is none
    :turn(player) => not table.is_over() and table.turn == player
    :silent(_) | :took_over(_) | :paused(_) | :resumed(_) => not table.is_over()
    :asked_to_draw | :asked_to_join | :dealt(_, _) | :received(_, _) | :played(_) => true
    :seated(_) | :record(_, _, _) | :waiting_for(_) | :reshuffled(_) | :retired => true
    :dropped_cards(_) => true
  }
}
