// Puts a run into words.
import ./cards { card_name, card_names, deck_size, full_deck }
import ./device { Device }
import ./game { DeviceId, Move }
import ./messages { News }
import ./notices { Notice, Refusal, Screen, standing }
import ./round { Round }

// With a viewer, it has only what that person's device showed. Without one, it has everything.
pub type Transcript {
  names: List<Text>,
  pub readonly viewer: DeviceId?,
  pub readonly text: Text = "",
}

pub fn Transcript.new(names: [Text], viewer: DeviceId?) -> Transcript {
  Transcript { names: copy names, viewer }
}

fn Transcript.add(edit self, line: Str) { @text.add("{line}\n") }

fn Transcript.add_at(edit self, tick: Int, line: Str) { @add("{"{tick}".pad_start(5)}  {line}") }

fn Transcript.list(self, people: [DeviceId]) -> Text { people.map(id => @names[id][..]).join(", ") }

pub fn Transcript.add_gap(edit self) {
  if not @text.is_empty() and not @text.ends_with("\n\n") { @add("") }
}

pub fn Transcript.add_heading(
  edit self,
  number: Int,
  dealer: DeviceId,
  players: [DeviceId],
  is_knockout: Bool,
) {
  @add_gap()
  deals = if is_knockout { "deals a knockout" } else { "deals" }
  @add("Round {number}: {@names[dealer]} {deals} to {@list(players)}")
}

// A script may name a card that's still in a hand, so a viewer isn't shown its lines.
pub fn Transcript.add_script_line(edit self, tick: Int, line: Str) {
  if @viewer is none { @add_at(tick, "> {line}") }
}

pub fn Transcript.add_refusal(edit self, tick: Int, person: DeviceId, move: Move, why: Refusal) {
  if @viewer is not none and @viewer != person { return }
  verb = match move {
    :draw => "draw"
    :discard(_) => "discard"
    :join => "join"
    :fold => "fold"
  }

  @add_at(tick, "[{@names[person]}] Can't {verb}: {why.reason}.")
}

// Takes each person's screen. People who saw the same things share their lines.
pub fn Transcript.add_screens(edit self, tick: Int, screens: [Screen]) {
  if @viewer is some(viewer) {
    @add_seen(tick, [viewer], @lines(screens[viewer]))
    return
  }

  var audiences = Map<List<Text>, List<DeviceId>>()
  for person, screen in screens {
    if not screen.is_empty() { audiences.get_or_insert(@lines(screen), []).push(person) }
  }

  for lines, people in audiences { @add_seen(tick, people, lines) }
}

fn Transcript.add_seen(edit self, tick: Int, people: [DeviceId], lines: [Text]) {
  for line in lines { @add_at(tick, "[{@list(people)}] {line}") }
}

fn Transcript.lines(self, screen: Screen) -> List<Text> {
  var lines = screen.map(notice => @wording(notice))
  lines.dedup()
  lines
}

fn Transcript.wording(self, notice: Notice) -> Text {
  match notice {
    :asked_to_draw => "You ask for a card."
    :asked_to_join => "You ask for a seat."
    :dealt(to, cards) => "You deal {card_names(cards)} to {@names[to]}."
    :received(cards, hand) if cards.size == hand.size => "You're dealt {card_names(hand)}."
    :received(cards, hand) => "You draw {card_names(cards)}, and hold {card_names(hand)}."
    :played(play) => "{@names[play.player]} discards {card_name(play.card)}."
    :seated(player) => "{@names[player]} takes a seat."
    :folded(player) => "{@names[player]} folds."
    :turn(player) => "It's {@names[player]}'s turn."
    :won_with_suit(player) => "{@names[player]} wins with four of a suit."
    :won_knockout(player) => "{@names[player]} wins, as everyone else has folded."
    :pile_ran_out => "The pile has run out, and nobody wins."
    :all_folded => "Everyone has folded, and nobody wins."
    :silent(dealer) => "{@names[dealer]} has gone quiet."
    :took_over(from) => "You take over from {@names[from]}, and call for the hands."
    :paused(dealer) => "{@names[dealer]} is taking over. Play is paused."
    :record(player, hand, 0) => "{@names[player]} holds {card_names(hand)}."
    :record(player, hand, owed) => {
      cards = owed.with_noun("card", "cards")
      "{@names[player]} holds {card_names(hand)}, and is owed {cards} that never arrived."
    }
    :waiting_for(players) => "You're waiting for {@list(players)}."
    :reshuffled(undealt) => {
      "Every hand is in. You shuffle the {undealt.with_noun("card", "cards")} that nobody has had."
    }
    :resumed(dealer) => "{@names[dealer]} is the dealer now. Play resumes."
    :retired => "You're no longer the dealer."
    :dropped_cards(from) => "Late cards from {@names[from]} are dropped unseen."
  }
}

// Says where the cards are, and what each person can see now.
pub fn Transcript.add_summary(edit self, tick: Int, round: Round, away: Set<DeviceId>) {
  @add_gap()
  @add("At tick {tick}")
  if @viewer is some(viewer) {
    @add_view(round.devices[viewer], away.has(viewer))
    return
  }

  @add("  {census(round)}")
  for device in round.devices {
    @add_view(device, away.has(device.id))
    if round.overview.term.is_after(device.news.term) {
      @add("    (Out of date: {@names[round.overview.term.dealer]} has taken over since.)")
    }
  }
}

fn Transcript.add_view(edit self, device: Device, is_away: Bool) {
  presence = if is_away { " (away)" } else { "" }
  @add("  {@names[device.id]}{presence} {@private_view(device)}")
  @add("    {@public_view(device.news)}")
}

fn census(round: Round) -> Text {
  places = full_deck().flat_map(card => round.places(card))
  pile = places.count(place => place is :pile)
  hands = places.count(place => place is :hand(_))
  discards = places.count(place => place is :discards)
  unsettled = places.count(place => place is :unsettled(_))
  folded = places.count(place => place is :folded(_))
  counts = "{pile} undealt, {hands} in hands, {discards} discarded, {unsettled} unsettled"
  folds = if folded > 0 { ", {folded} folded" } else { "" }
  "{deck_size} cards: {counts}{folds}"
}

fn Transcript.private_view(self, device: Device) -> Text {
  table = device.news.table
  match device.role {
    :idle => "sits out, and has seen no hand."
    :player(_) if not table.seats.has(device.id) => "has asked for a seat, and has no cards."
    :player(player) if table.folded.has(device.id) => "has folded {card_names(player.hand(table))}."
    :player(player) => {
      waiting = if player.is_waiting() { ", with a draw unsettled" } else { "" }
      "plays, and holds {card_names(player.hand(table))}{waiting}."
    }
    :retired => "sits out, and has dealt this round."
    :collecting(records) => "is taking over, and waits for {@list(records.awaited(table))}."
    :dealing(stock) => {
      hands = table.seats.map(id => {
        cards = stock.dealt_to(id).filter(card => not table.is_discarded(card))
        verb = if table.folded.has(id) { "has folded" } else { "has" }
        "{@names[id]} {verb} {card_names(cards)}"
      })

      "deals from a pile of {stock.pile.size}. {hands.join("; ")}."
    }
  }
}

fn Transcript.public_view(self, news: News) -> Text {
  discards = news.table.plays.map(play => card_name(play.card))
  pile = if discards.is_empty() { "No discards." } else { "Discards: {discards.join(" ")}." }
  state: Notice = if news.is_held_up() { :paused(news.term.dealer) } else { standing(news.table) }
  folded = news.table.seats.filter(seat => news.table.folded.has(seat))
  folds = if folded.is_empty() { "" } else { " Folded: {@list(folded)}." }
  "{pile}{folds} {@wording(state)}"
}
