// What each person is shown, and what's kept from them.
import ./people { ann, cy, dee, eve, everyone, flo }
import ./round { Place }
import ./script { Line }
import ./scripted { cards_in, run_script, table_of_two }
import ./simulation { Night, People, run, stormy_night }

// ---- Privacy

// Follows a line, and judges each card that it shows by where the card lies just then. The line
// mustn't let time pass before a discard.
fn follow_discreetly(edit night: Night, line: Line, viewer: DeviceId) {
  start = night.printed().size
  night.follow(line)
  round = night.round()
  if round.devices[viewer].role is :player(_) | :idle {
    for card in cards_in(night.printed()[start..]) {
      own: List<Place> = [:discards, :hand(viewer), :folded(viewer)]
      expect round.places(card) is [place] and own.has(place)
    }
  }
}

test "a player sees a card only once it's theirs or has been discarded" (
  seed: u64,
  people: People,
) {
  set_time_limit(120s)
  viewer: DeviceId = each(ann, cy)
  (has_folds, is_knockout) = each((false, false), (true, false), (true, true))
  night = stormy_night(seed, people, has_folds, is_knockout)
  var replay = Night.before_dealing(seed, people, viewer)
  for line in night.script.lines {
    if line.step is :autoplay(ticks) {
      for _ in 0..ticks {
        follow_discreetly(edit replay, Line { ..line, step: :autoplay(1) }, viewer)
      }
    } else {
      follow_discreetly(edit replay, line, viewer)
    }
  }

  expect replay.round().overview.table.is_over()
}

// Picks one person's lines out of the whole transcript: the headings, the lines with their name in
// brackets, and their own part of each summary.
fn lines_seen_by(whole: Str, name: Str) -> List<Text> {
  var seen = List<Text>()
  lines = whole.lines()
  for index, line in lines {
    if line.starts_with("Round ") or line.starts_with("At tick ") {
      seen.push(line)
    } else if line.starts_with("  {name} ") {
      seen.push(line)
      seen.push(lines[index + 1])
    } else if line.cut('[') is (tick, some(rest)) and rest.cut(']') is (audience, some(words)) {
      if audience.split_text(", ").has(name) { seen.push("{tick}[{name}]{words}") }
    }
  }

  seen
}

test "a viewer gets all of their own lines, and no others" (seed: u64, people: People) {
  set_time_limit(120s)
  var night = stormy_night(seed, people)

  // The roles change hands, and a round's summary is printed without a `look`.
  night.take_step(:deal(ann, [dee, eve, cy], is_knockout: false))
  for _ in 0..5 { night.make_trouble() }

  whole = run(night.script, viewer: none)
  for viewer, name in everyone[..=flo] {
    seen = run(night.script, viewer)
    expect seen.lines().filter(line => line != "").join("\n")
      == lines_seen_by(whole, name).join("\n")
  }
}

// ---- Saying each thing once, and only if it's so

test "everyone is shown each discard once, in the order of play" (seed: u64, people: People) {
  set_time_limit(120s)
  night = stormy_night(seed, people, has_folds: each(false, true))
  discards = night.round().overview.table.plays
    .map(play => "{everyone[play.player]} discards {card_name(play.card)}.")

  for name in everyone[..=flo] {
    lines = lines_seen_by(night.printed(), name)
    shown = lines.filter(line => line.contains(" discards "))
    expect shown.size == discards.size
    for at, line in shown { expect line.ends_with("] {discards[at]}") }
  }
}

test "everyone is told of a fold at most once, and last of all of the same result" (
  seed: u64,
  people: People,
) {
  set_time_limit(120s)
  var night = stormy_night(seed, people, has_folds: true, is_knockout: each(false, true))

  // A fold that crossed with the round's end may not have reached everyone yet.
  night.take_step(:wait(10))
  night.expect_played_out(gone: [])

  var results = Set<Text>()
  for name in everyone[..people] {
    lines = lines_seen_by(night.printed(), name)
      .filter_map(line => line.cut_text("] ").1.map(words => Text(words)))
    folds = lines.filter(line => line.ends_with(" folds."))
    expect Set.of(folds).size == folds.size

    ends = lines.filter(line => line.contains(" wins"))
    expect ends.size == 1
    results.add(ends[0])
    expect lines.last_where(line => folds.has(line) or line.starts_with("It's") or ends.has(line))
      == ends[0]
  }

  expect results.size == 1
}

test "a takeover that outlasts the round doesn't pause or resume it" {
  night = """
    people Ann Bo Dee Eve
    seed 30
    Dee deals to Ann Bo
    Ann draws
    Dee leaves
    lose from Ann
    Ann discards
    wait 20
    mend
    wait 10
    """
  seen = run_script(night, viewer: "Ann")
  expect seen.count("[Ann] Ann wins") == 1 and not seen.contains("Play ")
}

test "a late copy of cards that had arrived isn't said to be dropped unseen" {
  seen = run_script(table_of_two + "repeat cards after 30\nAnn draws\nDee leaves\nwait 35")
  expect seen.contains("[Ann] You draw 2C") and seen.contains("[Eve] Ann holds 2C")
  expect not seen.contains("dropped unseen")
}
