import ./cards { full_deck }

const ann = 0
const bo = 1
const dee = 2
const people = 5

fn new_round(seed: Int, is_knockout: Bool = false) -> Round {
  var rng = random.new(seed)
  Round(people, dee, [ann, bo], is_knockout, edit rng)
}

fn Round.step(edit self, id: DeviceId, action: Action) -> MessageId? {
  var screen = Screen()
  @act(id, action, edit screen) catch _ { none }
}

fn Round.deliver(edit self, message: MessageId?, to: DeviceId) -> MessageId? {
  @step(to, :receive(message else panic("a message was sent")))
}

fn Round.count(self, place: Place) -> Int { full_deck().count(card => @places(card) == [place]) }

test "a card goes from the pile, through an unsettled draw and a hand, to the discards" {
  var round = new_round(1)
  expect round.count(:pile) == 52

  request = round.step(ann, :move(:draw))
  cards = round.deliver(request, dee)
  expect round.count(:pile) == 47 and round.count(:unsettled(ann)) == 5

  _ = round.deliver(cards, ann)
  _ = round.step(ann, :move(:discard(none)))
  expect round.count(:pile) == 47 and round.count(:hand(ann)) == 4 and round.count(:discards) == 1
}

// Has any device do anything. A message may arrive at any time after it's sent, and any number of
// times, though recent ones are the likeliest.
fn Round.random_step(edit self, edit rng: random.Rng, fold_chance: F64) {
  id = rng.below(people)
  if rng.chance(fold_chance) { _ = @step(id, :move(:fold)) }
  if rng.chance(0.4) or @mail.is_empty() {
    usual = [Action.tick, :tick, :move(:draw), :move(:discard(none))][rng.below(4)]
    _ = @step(id, if rng.chance(0.005) { :move(:join) } else { usual })
    return
  }

  reach = if rng.chance(0.9) { min(@mail.size, 4) } else { @mail.size }
  message = @mail.size - 1 - rng.below(reach)
  if @mail[message].is_for(id) { _ = @deliver(message, id) }
}

test "the rules hold in any order of steps" (seed: Int) {
  (fold_chance, is_knockout) = each((0.0, false), (0.005, false), (0.02, true))
  var round = new_round(seed, is_knockout), rng = random.new(seed)
  for step in 0..1000 {
    round.random_step(edit rng, fold_chance)
    if step % 50 == 0 { expect full_deck().all(card => round.places(card).size == 1) }
    for device in round.devices {
      plays = device.news.table.plays
      expect plays == round.overview.table.plays[..plays.size]
      if device.news.table.is_over() {
        expect standing(device.news.table) == standing(round.overview.table)
      }
    }
  }
}
