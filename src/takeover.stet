// Who takes over from a dealer, and when.
//
// A seated player who can't hear the dealer raises an alarm at every beat. An idle device answers
// one by taking over, once it has waited twice:
// 1. It has gone without the dealer too, so one bad link doesn't unseat a dealer whom others hear.
//    This wait grows if takeovers keep coming with no discard between them.
// 2. Alarms have then sounded for long enough that those ahead of it in line had their chance.
//
// Rivals could keep taking over from each other, and keep a sound device out for ever. So a device
// is passed over once a rival takes over twice, and from then on its first wait is easier.
import ./device { Role }
import ./game { DeviceId }
import ./messages { Message, News, Term }
import ./timing { Stopwatch, beat_ticks, patience_ticks }

// Each idle device waits this much longer than the one before it, so that usually just one steps
// in.
pub const stagger_ticks = 2 * beat_ticks

// The takeovers since the deal or the last discard, as far as one device has heard of them.
type Streak {
  first_term: Size,               // the term's number when it began
  own_term: Size = 0,             // that of this device's last try, if it has had one since
  rivals: Set<DeviceId> = Set(),  // who has taken over since that try
  is_passed_over: Bool = false,
}

// What one device keeps track of, to tell when the dealer has gone and when to step in.
pub type Watch {
  term_ticks: Size = 0,             // since it heard of the latest term
  silent_ticks: Size = 0,           // since then, or since it last heard that term's dealer
  alarms: Stopwatch = Stopwatch(),  // for how long they've sounded since the first wait ended
  streak: Streak = Streak { first_term: 1 },
}

pub fn Watch.new() -> Watch { Watch {} }

pub fn Watch.tick(edit self) {
  @term_ticks += 1
  @silent_ticks += 1
  @alarms.tick()
}

// Whether a seated player should raise the alarm.
pub fn Watch.misses_dealer(self) -> Bool { @silent_ticks >= patience_ticks }

pub fn Watch.has_just_missed_dealer(self) -> Bool { @silent_ticks == patience_ticks }

// Called for each message, once it has been merged into the device's news.
pub fn Watch.hear(edit self, message: Message, news: News) {
  if message.news.term != news.term or message.from != news.term.dealer { return }
  @silent_ticks = 0
  if not @streak.is_passed_over { @alarms = Stopwatch() }
}

// Called when a message changes the device's news.
pub fn Watch.follow(edit self, id: DeviceId, before: News, after: News) {
  if after.term != before.term { @note_takeover(id, before.term, after.term) }
  if after.table.plays.size > before.table.plays.size { @note_discard(after.term) }
}

fn Watch.note_takeover(edit self, id: DeviceId, ended: Term, begun: Term) {
  @term_ticks = 0
  @silent_ticks = 0
  @alarms = Stopwatch()

  // Losing a tie isn't a try, or the same two could tie for ever.
  if ended.dealer == id and begun.number > ended.number {
    @streak = Streak { first_term: @streak.first_term, own_term: ended.number }
  }

  if @streak.rivals.has(begun.dealer) { @streak.is_passed_over = true }
  @streak.rivals.add(begun.dealer)
}

// Play has gone on, so a device that was passed over goes back to its place in line.
fn Watch.note_discard(edit self, term: Term) {
  if @streak.is_passed_over { @alarms = Stopwatch() }
  @streak = Streak { first_term: term.number }
}

// Called at each alarm. Returns whether the device takes over now.
pub fn Watch.answer_alarm(edit self, id: DeviceId, role: Role, news: News) -> Bool {
  if role is not :idle | :retired or news.table.is_over() { return false }

  // A device that's passed over doesn't start its wait again on hearing the dealer.
  waited = if @streak.is_passed_over { @term_ticks } else { @silent_ticks }
  if waited < @first_wait(news.term) { return false }

  // Those ahead in line can step in only at an alarm, so time without one doesn't count.
  @alarms.run_for_a_beat()
  @alarms.ticks >= wait_in_line(id, news)
}

// If takeovers keep coming with no discard between them, the dealers may only be slow to be heard.
// So each is given longer than the last, until one has time enough. A device that's passed over
// counts only the takeovers up to its own last try, so it gains on its rivals at each of theirs.
pub fn Watch.first_wait(self, term: Term) -> Int {
  last_term = if @streak.is_passed_over { @streak.own_term } else { term.number }
  takeovers = last_term - @streak.first_term
  patience_ticks * max(takeovers, 1)
}

// The line is everyone who is neither seated nor the dealer, in the order of the script's list.
pub fn wait_in_line(id: DeviceId, news: News) -> Int {
  ahead = id - news.table.seats.count(seat => seat < id) - Int(news.term.dealer < id)
  stagger_ticks * ahead
}
