// What devices send each other. Any message may be lost, late or repeated, so each states a whole
// fact or a total, and never a change.
import ./cards { Card }
import ./game { DeviceId, Table }

// All that the sender knows in public. Every message carries it.
pub data News { dealer: DeviceId, table: Table }

pub type Body =
  | beat                                    // The dealer is still here.
  | draw(total: Int)                        // A player asks to be dealt up to this many cards.
  | cards(to: DeviceId, cards: List<Card>)  // These are all that the player has been dealt.
  | play                                    // A player passes on the news.

pub data Message { from: DeviceId, news: News, body: Body }

// A body without its contents, which is how a script names it.
pub type Kind = beat | draw | cards | play

pub fn Message.kind(self) -> Kind {
  match @body {
    :beat => :beat
    :draw(_) => :draw
    :cards(_, _) => :cards
    :play => :play
  }
}

pub fn Message.is_for(self, device: DeviceId) -> Bool {
  device != @from and match @body {
    :beat | :play => true
    :draw(_) => device == @news.dealer
    :cards(to, _) => device == to
  }
}
