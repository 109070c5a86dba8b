# The Dealer Walks Away

This program simulates a card game in which everyone has a device, and the device of someone who
sits out does the dealing. It shows how the game survives when that person is called away: another
device takes over and rebuilds the pile, and no player sees anyone else's hand. You write a script
of plays, departures and network faults, and the program prints what each person saw.

## A first night
In this script, which is examples/first-night.txt, the dealer leaves just before Ann draws.

```
people Ann Bo Dee Eve
Dee deals to Ann Bo
Dee leaves     # The dealer walks away.
Ann draws      # Nobody is there to give her a card.
wait 18        # Eve's device takes over.
Ann discards
```

Build the program and run the script from the project's folder:

```
stet build
tmp/main examples/first-night.txt
```

It prints the lines below. The number is the time in ticks, and the names in brackets are the people
who saw that line. A `>` marks a line of the script.

```
Round 1: Dee deals to Ann, Bo
    2  [Dee] You deal 4D 7D 3H 10H to Ann.
    2  [Dee] You deal 4C 7H 3S 8S to Bo.
    3  [Ann] You're dealt 4D 7D 3H 10H.
    3  [Bo] You're dealt 4C 7H 3S 8S.
    3  > Dee leaves
    3  > Ann draws
    3  [Ann] You ask for a card.
    6  > wait 18
   15  [Ann, Bo] Dee has gone quiet.
   17  [Eve] You take over from Dee, and call for the hands.
   18  [Ann, Bo] Eve is taking over. Play is paused.
   19  [Eve] Ann holds 4D 7D 3H 10H, and is owed 1 card that never arrived.
   19  [Eve] You're waiting for Bo.
   19  [Eve] Bo holds 4C 7H 3S 8S.
   19  [Eve] Every hand is in. You shuffle the 44 cards that nobody has had.
   19  [Eve] It's Ann's turn.
   20  [Ann, Bo] Eve is the dealer now. Play resumes.
   20  [Ann, Bo] It's Ann's turn.
   21  [Eve] You deal QD to Ann.
   22  [Ann] You draw QD, and hold 4D 7D QD 3H 10H.
   24  > Ann discards
   24  [Ann] Ann discards 3H.
   24  [Ann] It's Bo's turn.
   25  [Bo, Eve] Ann discards 3H.
   25  [Bo, Eve] It's Bo's turn.

At tick 27
  52 cards: 43 undealt, 8 in hands, 1 discarded, 0 unsettled
  Ann plays, and holds 4D 7D QD 10H.
    Discards: 3H. It's Bo's turn.
  Bo plays, and holds 4C 7H 3S 8S.
    Discards: 3H. It's Bo's turn.
  Dee (away) deals from a pile of 44. Ann has 4D 7D 3H 10H; Bo has 4C 7H 3S 8S.
    No discards. It's Ann's turn.
    (Out of date: Eve has taken over since.)
  Eve deals from a pile of 43. Ann has 4D 7D QD 10H; Bo has 4C 7H 3S 8S.
    Discards: 3H. It's Bo's turn.
```

Add `--as Ann` to see only what Ann saw. If you name no file, the program reads standard input. If
the script has a mistake, it runs none of it and exits with 2. There are more scripts in examples/,
each with its output beside it.

## The game
Each player holds four cards. A turn is one draw from the pile, and one discard, face up. Discards
are never picked up or reshuffled. Whoever ends a turn with four cards of one suit wins. If the pile
runs out first, nobody does.

A seated player who has their first four cards may fold at any time: in turn or out, during a pause,
or with no dealer. The four or five cards that had reached them lie face down for the rest of the
round, and a fifth uses up a card of the pile. A card that was still on its way is dropped, and the
dealer puts it at the bottom of the pile. Turns skip folded players, and the last one left plays on
alone. If everyone folds, nobody wins.

A table may agree that a round is a knockout. Then the last player left wins, once every other
seated player has folded, unless the pile has run out too. The winner's hand stays private, and a
card on its way still arrives. The winner's own device declares the win as it hears of the last
fold, since only it can know that its player hasn't moved in the meantime. So if the last two folds
cross, nobody wins, however far apart they are. examples/knockout.txt has a win and then a crossing.

## Who is in the room
- A **player** has a seat at the table. A **newcomer** has asked for one, and hasn't been seated.
- The **dealer** has the pile. A **successor** has taken over, and is still collecting the hands.
- Any other device is **idle**, even if it dealt earlier. Only an idle device takes over.
- An **onlooker** is an idle device or a newcomer. Onlookers help to pass on the news.

## Scripts
| Line | What it does |
|-|-|
| `people Ann Bo Dee Eve` | Names everyone who has a device. This comes first. |
| `seed 7` | Picks the shuffles and the noise, before the first round. The default is 1. |
| `Dee deals to Ann Bo` | Begins a round, with up to 12 players. Everyone else is idle. |
| `Dee deals a knockout to Ann Bo` | The same, but this round is a knockout. It needs at least two players. |
| `Ann draws` | Asks the dealer for a card. |
| `Ann discards 7H` | Discards a card. If none is named, it's one of her shortest suit. |
| `Ann folds` | Lays her hand face down for the rest of the round. She may then leave for good. |
| `Eve joins` | Asks for a seat in the round under way. That needs six cards left. |
| `Dee leaves`, `Dee returns` | While away, a device is silent and deaf, but forgets nothing. |
| `lose MESSAGES` | Loses them. |
| `hold MESSAGES` | Keeps them in flight until `mend`. |
| `delay MESSAGES by 5` | Delivers them that many ticks late. |
| `repeat MESSAGES after 5` | Delivers them again that many ticks later. |
| `noise 30` | Loses, delays or repeats that percentage of the other messages, at random. |
| `mend` | Ends every fault, and the noise. |
| `wait 20` | Lets that many ticks pass. |
| `autoplay 200` | The same, but players draw and discard when they can, and never fold. It stops once the round is over and everyone present knows. |
| `look` | Prints where the cards are, and what each person can see. So does a round's end. |

A message takes one tick. Three pass after a deal, a draw, a discard, a fold or a join, and none
after a departure or a fault. `#` begins a comment.

MESSAGES is `[KIND] [from NAME] [to NAME]`, and a part that's left out matches anything. The kinds:

| Kind | From | To | What it says |
|-|-|-|-|
| `beat` | the dealer | all | I'm still here. |
| `draw` | a player | the dealer | Deal me up to this many cards. |
| `cards` | the dealer | a player | These are yours. |
| `play` | a player or an onlooker | all | Here are the discards, seats and folds so far, and any result. |
| `join` | a newcomer | all | I'd like a seat. |
| `alarm` | a player | all | I can't hear the dealer. |
| `call` | a successor | all | Send me your hand records. |
| `hand` | a player | the successor | These are the cards that reached me. |

## How a takeover works
1. Players raise an alarm after 12 silent ticks. An idle device that can't hear the dealer either
   begins a new term as dealer, and calls for the hands. If two do, the later term wins.
2. A player who hears of the new term pauses, and sends a record of their cards. The plays that come
   with it name anyone who has been seated since, whose record is then needed too.
3. With every record in, the successor shuffles the cards that are in none of them. A draw that had
   arrived stands. One that hadn't goes back in the pile, and the player is dealt another. If the
   old card comes once that player has paused, it's dropped unseen, and may be dealt afresh.

A successor needs no record from a player whose fold it knows. Every message carries the folds that
its sender knows, each with its hand sealed, so a folded hand outlasts both its player and the
dealer.

An onlooker passes on the news when it hears from someone who lacks it. It waits a little first, and
keeps quiet if someone else says it, so few of a crowd speak. But while faults hold up the `play`
messages too, they all speak, and a crowd of hundreds makes the run slow.

NOTES.md has the exact rules. Its rule 6 lists the cases in which play waits instead of resuming.

## What's proved
These hold for any number of devices, however messages are lost, delayed or repeated. The devices
are trusted to follow the rules.
- **No card is lost or doubled.** Each is in exactly one place: a hand, a folded hand, an unsettled
  draw, the discards, or the pile of the latest dealer to begin play.
- **A card that has reached you is never anyone else's.** No other player gets it, and it never goes
  back in that pile, even if you fold.
- **Your hand is private.** Only a device that has dealt or taken over is sent your record, or shows
  cards other than its own and the discards. Such a device never plays in that round. With `--as`, a
  person's lines of play and summaries come from their own device alone.
- **You get one card a turn.** You never hold more than four, except for a fifth in your own turn or
  in a hand that you folded then, and you never end a turn with fewer. The pile never runs short.
- **Everyone agrees.** All devices keep the same discards in the same order, though some may lack
  the latest. All that know the result have the same one, and it never changes. A knockout goes only
  to the last player left.
- **Your device accepts a move just when the rules allow it,** as far as it knows the table. A
  successor resumes play as soon as it has every hand.

`stet prove --list-claims` gives the exact claims, and some smaller ones. They cover the steps that
finish, and don't rule out a crash. Two things are checked as the program runs: that a message is
delivered only to a device that it's for, and that a round has a dealer and 1 to 12 other players.

## What's only tested
- Play resumes and the round ends, after departures, folds, joins and every kind of fault, and every
  screen then announces the result. The tests mend the network first, or leave it slow. One that
  keeps losing messages can stall play.
- The right device takes over at the right time, and one sound device gets to deal however many
  badly heard ones keep taking over.
- The news reaches everyone in the game within the times that NOTES.md gives, and few of a crowd
  pass it on.
- Turns go in order, four of a suit wins, a refusal gives the right reason, and a folded player's
  late card goes to the bottom of the pile.
- Scripts are read correctly, each fault does what it says, and a message is sent to everyone it's
  meant for, in its own round alone.
- Screens and summaries are worded correctly, and `--as` finds the right person and prints all of
  their lines.
