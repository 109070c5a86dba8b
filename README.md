# The Dealer Walks Away

Simulates a draw-and-discard card game that's played on several devices. When the dealer's device
vanishes, an idle one takes over, collects the players' hand records, settles the draws that were in
flight and rebuilds the pile. A script supplies the plays, departures and message faults. The
command prints what each person saw, and how play resumed.

    stet build
    tmp/main examples/walk-away.txt            # everyone's screens
    tmp/main examples/walk-away.txt --as Bo    # only what Bo saw

With no file, it reads standard input. It exits with 2 for a mistake in the script, and then runs
none of it. Each script in examples/ has its output beside it. This is from the one above, where the
number is the tick, and the names in brackets are who saw the line:

       26  [Eve] You take over from Dee, and call for the hands.
       27  [Bo] Eve is taking over. Play is paused.
       28  [Eve] Bo holds 4C 7H 3S 8S, and is owed 1 card that never arrived.
       28  [Eve] You're waiting for Ann.

## The game
Each player holds four cards. A turn is one draw from the pile, and one discard, face up. Whoever
ends a turn with four cards of one suit wins. If the pile runs out first, nobody does.

A seated player who has their first four cards may fold at any time: in turn or out, during a pause,
or with no dealer. The four or five cards that had reached them lie face down for the rest of the
round, and a fifth uses up a card of the pile. A card that was still on its way is dropped, and the
dealer puts it at the bottom of the pile. Turns skip folded players, and the last one left plays on
alone. If everyone folds, nobody wins.

A table may agree that a round is a knockout. Then the last player left wins, once every other
seated player has folded, unless the pile has run out too. That needs neither the turn, nor a
dealer, nor the end of a pause. The winner's hand stays private, and a card on its way still
arrives.

The winner's own device declares that win as it hears of the last fold, and tells the others. Only
it can know that its player hasn't folded or discarded in the meantime. So the win waits for a
player who is away, and if the last two folds cross, nobody wins. examples/knockout.txt has a win
and then a crossing.

## Scripts
| Line | What it does |
|-|-|
| `people Ann Bo Dee Eve` | Names everyone who has a device. This comes first. |
| `seed 7` | Picks the shuffles and the noise, before the first round. The default is 1. |
| `Dee deals to Ann Bo` | Begins a round, with up to 12 players. Everyone else is idle. |
| `Dee deals a knockout to Ann Bo` | The same, but this round is a knockout. It needs at least two players. |
| `Ann draws` | Asks the dealer for a card. |
| `Ann discards 7H` | Discards a card. If none is named, it's one of her shortest suit. |
| `Ann folds` | Lays her hand face down for the rest of the round. She may then leave for good. |
| `Eve joins` | Asks for a seat in the round under way. That needs six cards left. |
| `Dee leaves`, `Dee returns` | While away, a device is silent and deaf, but forgets nothing. |
| `lose MESSAGES` | Loses them. |
| `hold MESSAGES` | Keeps them in flight until `mend`. |
| `delay MESSAGES by 5` | Delivers them that many ticks late. |
| `repeat MESSAGES after 5` | Delivers them again that many ticks later. |
| `noise 30` | Loses, delays or repeats that percentage of the other messages, at random. |
| `mend` | Ends every fault, and the noise. |
| `wait 20` | Lets that many ticks pass. |
| `autoplay 200` | The same, but players draw and discard when they can, and never fold. It stops once the round is over and everyone present knows. |
| `look` | Prints where the cards are, and what each person can see. So does a round's end. |

A message takes one tick. Three pass after a deal, a draw, a discard, a fold or a join, and none
after a departure or a fault. `#` begins a comment.

MESSAGES is `[KIND] [from NAME] [to NAME]`, and a part that's left out matches anything. The kinds:

| Kind | From | To | What it says |
|-|-|-|-|
| `beat` | the dealer | all | I'm still here. |
| `draw` | a player | the dealer | Deal me up to this many cards. |
| `cards` | the dealer | a player | These are yours. |
| `play` | a player, or a device with no seat | all | Here are the discards, seats and folds so far, and any result. |
| `join` | a newcomer | all | I'd like a seat. |
| `alarm` | a player | all | I can't hear the dealer. |
| `call` | a successor | all | Send me your hand records. |
| `hand` | a player | the successor | These are the cards that reached me. |

## How a takeover works
1. Players raise an alarm after 12 silent ticks. An idle device that can't hear the dealer either
   begins a new term, and calls for the hands. If two do, the later term wins.
2. A player who hears of the new term pauses, stops taking cards from earlier dealers, and sends a
   record. The plays that come with it name any newcomers, whose records are then needed too.
3. With every record in, the successor shuffles the cards that are in none of them. A draw that had
   arrived stands. One that hadn't goes back in the pile, and the player is dealt another.

If devices keep taking over from each other and nobody discards, those that they've passed over move
up the line, so that each gets its try.

A successor needs no record from a player whose fold it knows. Every message carries the folds that
its sender knows, each with its hand sealed, so a folded hand outlasts both its player and the
dealer. Only that player's device and one that has dealt show it.

A device with no seat passes on the news too, when it hears from someone who lacks it. So once there
are no faults, a player, newcomer or dealer catches up with everyone in the room within 30 ticks.
Onlookers wait a little first, and keep quiet if someone else says it, so few of a crowd speak.
If faults hold up the `play` messages too, they all do, and a crowd of hundreds makes the run slow.

src/device.stet has the rules that each device follows, and src/invariant.stet says why they work.

## What's settled
- The game is the one above. Discards are never picked up or reshuffled.
- A card that reaches a device too late is dropped unseen, and may be dealt afresh.
- Someone who leaves without folding is waited for, by their turn and by any successor.
- A newcomer who has asked for a seat never takes over, even if nobody else can deal.
- A dealer or successor who's heard but can't hear isn't replaced. The remedy is to switch that
  device off, with `leaves`.
- A dealer whom the idle devices hear isn't replaced, except by a device that has been passed over.
- A knockout waits for a last player who is away or cut off. Nobody wins if the last two folds
  cross, however far apart they are.
- The others announce a knockout within three ticks only if nobody has been away.
- A winner's lost card needs a dealer. If the dealer has gone, that draw stays unsettled.
- A newcomer who asks and leaves is seated, and waited for.
- `Out of date` marks only a device that hasn't heard of the latest takeover to finish.

## What's proved
These hold after every step of a round, for any number of devices, in whatever order they act, and
however messages are lost, delayed or repeated. The devices are trusted to follow the rules.
- Every card is in exactly one place: a hand, a folded hand, an unsettled draw, the discards, or the
  pile of the latest dealer to begin play.
- A card that one player has been shown as theirs never joins another's hand, and is never in that
  pile again. A dealer who doesn't know that it has been replaced may still deal its own copy, but
  no other player takes it. A late card that was dropped unseen doesn't count, and may go to anyone.
- A folded hand never changes, and its cards never go to another player or back in that pile. Every
  device that knows of the fold carries just the cards that had reached its player.
- Hand records are sent only to devices that have dealt or taken over. Such a device never becomes a
  player in that round, and a player's device never deals.
- Any other device may carry folded hands, but shows only its player's own cards and the discards.
- Every device keeps the same discards in the same order, though it may lack the latest. No discard
  or fold is undone, and each discard was of the player's own card.
- Every device that knows that the round is over has the same result, in whatever order it heard of
  the folds, and that result never changes. It isn't proved that every device gets to know.
- A knockout goes only to a seated player who hasn't folded, when every other seated player has, the
  pile hasn't run out and nobody has won with four of a suit. No other round is won that way.
- Nobody gains a card or skips a draw. A player holds at most four cards, or five in their own turn
  or in a hand that was folded then, and never fewer than four once they've had a turn.
- No dealer, even one who has been replaced, has to deal more cards than its pile has.
- Once a device knows that the round is over, it announces no more turns, folds, pauses or new
  takeovers, and doesn't announce the result again. A successor that had already called for the
  hands may still list them and reshuffle.
- A screen says that late cards were dropped only if one of them is a card that its player hasn't
  had.

A device also does its part at each step. That the steps add up to a finished round is only tested.
- It accepts a draw, a discard, a fold or a join just when the rules allow it, as far as it knows
  the table.
- A seated player answers the latest successor's call. A successor resumes play as soon as it has
  a record or a fold from every seat, whichever message brings the last.
- A player wins a knockout as soon as their device hears that everyone else has folded. That needs
  neither the turn, nor a dealer, nor the end of a pause. Whenever the winner hears from someone who
  doesn't know, it sends out the news, at once or at its next tick.
- A seated player who knows of a fold replies with it to any beat from a dealer who doesn't.
- Unless play is paused, a seated player who is owed cards asks again at each beat. A dealer meets
  a request of its own term in full, unless it knows that the player has folded. The player takes
  the cards unless they've folded or heard of a later takeover.

What `--as` prints for one person is proved private too:
- It has none of the script's lines or other people's refusals, and a refusal names no card.
- Its lines of play come from that person's screen alone. So they show nobody else's hand, unless
  that person has dealt or taken over.
- Its summaries come from that person's device alone, and not from the sealed hands that it carries.

Those three cover the ways that the transcript is written today, apart from a round's heading. A new
way would need its own claim in src/privacy.stet.

## What's only tested
- That play resumes and the round ends, once the players and one other device are there and the
  network is mended. Generated rounds try this after departures, joins and every kind of fault, with
  everyone back, and with dealers and collecting successors gone or cut off for good. They also try
  a network that stays slow. One that keeps losing messages can stall play.
- That one sound device gets to deal, however many badly heard ones keep taking over.
- That the round ends without a player who folded, once one other player has heard, even if the
  dealer goes too.
- That every screen announces the result, once everyone is back and the network is mended.
- That a player, newcomer or dealer catches up within 30 ticks with whoever else is in the room,
  once the network is mended and the late messages have come, and that few of a crowd tell them.
- That a knockout's winner announces it straight after the last fold. If nobody has been away and
  there are no faults, the others do within that fold's three ticks.
- That `--as` finds the right person and prints all of their lines, and how a screen or a summary is
  worded. Generated rounds check each card that a player is shown against where it lies just then,
  and that every screen shows each discard once, in order, and ends with the same result.
- That a message is sent to everyone it's meant for, and that one round's don't reach the next.
- Turn order, winning with four of a suit, who takes over and when, which reason a refusal gives,
  that a late card goes to the bottom of the pile, reading scripts, that just the rounds that a
  script names are knockouts, and that each fault does what it says.

## What's checked at run time
The proofs are about steps that finish. Apart from dealing from the pile, they don't rule out a
panic. That a message is delivered only to a device that it's for is checked at each delivery, and
that a round has a dealer and 1 to 12 other players is checked as it begins.
