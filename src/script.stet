// Reads a script. README.md lists its lines.
import ./cards { Card, parse_card }
import ./game { DeviceId, Move, max_players }
import ./messages { Kind }
import ./network { Effect, Fault, Percent, Ticks }

pub type Step =
  | deal(dealer: DeviceId, players: List<DeviceId>, is_knockout: Bool)
  | move(DeviceId, Move)
  | leave(DeviceId)
  | come_back(DeviceId)
  | fault(Fault)
  | noise(Percent)
  | mend
  | wait(Ticks)
  | autoplay(Ticks)
  | look

pub data Line { text: Text, step: Step }

pub data Script { names: List<Text> = [], seed: u64 = 1, lines: List<Line> = [] }

pub data ScriptError { line_number: Int, problem: Text }

type Problem { text: Text }

// Nobody can have one of these as a name.
const keywords: List<Text> = [
  "people", "seed", "lose", "hold", "delay", "repeat", "noise", "mend", "wait", "autoplay", "look",
]

// The script so far, and what its lines have set up.
type Parser { script: Script = Script {}, has_dealt: Bool = false, away: Set<DeviceId> = Set() }

pub fn parse(text: Str) -> Script {
  var parser = Parser {}
  for index, line in text.lines() {
    parser.add_line(line.cut('#').0.words().list()) catch e {
      fail ScriptError { line_number: index + 1, problem: e.text }
    }
  }

  parser.script
}

fn Parser.add_line(edit self, words: [Str]) {
  match words {
    [] => {}
    ["people", _, ..] => @set_people(words[1..])
    _ if @script.names.is_empty() => fail Problem {
      text: "a script begins by naming everyone, as in: people Ann Bo Dee Eve",
    }
    ["seed", seed] => {
      if @has_dealt {
        fail Problem { text: "the seed has to come before the first round" }
      }

      @script.seed = seed.to_u64() else fail bad_number(seed, "{u64.max_value()}")
    }
    else => {
      step = @step(words)
      @note(step)
      @script.lines.push(Line { text: words.join(" "), step })
    }
  }
}

// Checks that the step can come next, and notes what it changes.
fn Parser.note(edit self, step: Step) {
  match step {
    :deal(_, _, _) => @has_dealt = true
    :leave(person) => @away.add(person)
    :come_back(person) => if not @away.swap_remove(person) {
      fail Problem { text: "{@script.names[person]} isn't away" }
    }
    :move(_, _) | :wait(_) | :autoplay(_) | :look => if not @has_dealt {
      fail Problem { text: "no round has begun. Begin one as in: Dee deals to Ann Bo" }
    }
    :fault(_) | :noise(_) | :mend => {}
  }
}

fn Parser.set_people(edit self, names: [Str]) {
  if not @script.names.is_empty() { fail Problem { text: "the people are already named" } }
  for name in names {
    if keywords.has(name) or name.char_list().any(char => char.is_unsafe_to_print()) {
      fail Problem { text: "'{name}' can't be a name" }
    }

    if @script.names.has(name) { fail Problem { text: "{name} is named twice" } }
    @script.names.push(name)
  }
}

fn Parser.step(self, words: [Str]) -> Step {
  match words {
    ["lose", ..] => @fault(:lose, words[1..])
    ["hold", ..] => @fault(:hold, words[1..])
    ["delay", .., "by", count] => @fault(:delay(ticks(count)), words[1..words.size - 2])
    ["repeat", .., "after", count] => @fault(:repeat(ticks(count)), words[1..words.size - 2])
    ["noise", count] => :noise(percent(count))
    ["mend"] => :mend
    ["wait", count] => :wait(ticks(count))
    ["autoplay", count] => :autoplay(ticks(count))
    ["look"] => :look
    [name, "deals", "to", _, ..] => @deal(@present(name), words[3..], is_knockout: false)
    [name, "deals", "a", "knockout", "to", _, ..] =>
      @deal(@present(name), words[5..], is_knockout: true)
    [name, "draws"] => :move(@present(name), :draw)
    [name, "discards"] => :move(@present(name), :discard(none))
    [name, "discards", card] => :move(@present(name), :discard(named_card(card)))
    [name, "joins"] => :move(@present(name), :join)
    [name, "folds"] => :move(@present(name), :fold)
    [name, "leaves"] => :leave(@present(name))
    [name, "returns"] => :come_back(@person(name))
    else => fail Problem { text: "can't make sense of '{words.join(" ")}'" }
  }
}

fn Parser.deal(self, dealer: DeviceId, names: [Str], is_knockout: Bool) -> Step {
  var players = List<DeviceId>()
  for name in names {
    player = @present(name)
    if player == dealer { fail Problem { text: "{name} can't both deal and play" } }
    if players.has(player) { fail Problem { text: "{name} is named twice" } }
    if players.size == max_players {
      fail Problem { text: "one deck is enough for only {max_players} players" }
    }

    players.push(player)
  }

  if is_knockout and players.size < 2 {
    fail Problem { text: "a knockout needs at least two players" }
  }

  :deal(dealer, players, is_knockout)
}

// Reads [KIND] [from NAME] [to NAME].
fn Parser.fault(self, effect: Effect, words: [Str]) -> Step {
  var fault = Fault { effect }, rest = words
  if rest is [word, ..] and Kind.from_name(word) is some(kind) {
    fault.kind = kind
    rest = rest[1..]
  }

  if rest is ["from", name, ..] {
    fault.from = @person(name)
    rest = rest[2..]
  }

  if rest is ["to", name, ..] {
    fault.to = @person(name)
    rest = rest[2..]
  }

  if not rest.is_empty() {
    kinds = Kind.all.map(kind => kind.name).join("|")
    fail Problem { text: "expected [{kinds}] [from NAME] [to NAME], but found '{rest.join(" ")}'" }
  }

  :fault(fault)
}

fn Parser.person(self, name: Str) -> DeviceId {
  @script.names.find(name) else fail Problem { text: "nobody is named {name}" }
}

fn Parser.present(self, name: Str) -> DeviceId {
  person = @person(name)
  if @away.has(person) { fail Problem { text: "{name} is away" } }
  person
}

fn named_card(word: Str) -> Card {
  parse_card(word) else fail Problem { text: "expected a card such as 7H, but found '{word}'" }
}

fn ticks(word: Str) -> Ticks {
  count = word.to_u64() else fail bad_number(word, "{Ticks.max_value()}")
  Ticks.of(count) else fail bad_number(word, "{Ticks.max_value()}")
}

fn percent(word: Str) -> Percent {
  count = word.to_int() else fail bad_number(word, "100")
  Percent.of(count) else fail bad_number(word, "100")
}

fn bad_number(word: Str, highest: Str) -> Problem {
  Problem { text: "expected a number from 0 to {highest}, but found '{word}'" }
}
