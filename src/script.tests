const opening = "people Ann Bo Dee\nDee deals to Bo Ann\n"
const ann = 0
const bo = 1
const dee = 2

fn step_of(line: Str) -> Step { parse(opening + line).lines[1].step }

fn problem_in(script: Str) -> Text {
  _ = parse(script) catch e { return "{e.line_number}: {e.problem}" }
  "none"
}

fn problem_after_opening(line: Str) -> Text { problem_in(opening + line) }

test "comments, blank lines and extra spaces are ignored" {
  script = parse("# A night in June\n\npeople Åsa  Dee\r\nseed 9\n Dee\tdeals to Åsa # just her\n")
  (asa, dealer) = (0, 1)
  expect script.names == ["Åsa", "Dee"] and script.seed == 9
  expect script.lines
    == [Line { text: "Dee deals to Åsa", step: :deal(dealer, [asa], is_knockout: false) }]
}

test step_of {
  "Ann deals to Dee Bo"            => :deal(ann, [dee, bo], is_knockout: false)
  "Ann deals a knockout to Dee Bo" => :deal(ann, [dee, bo], is_knockout: true)
  "Bo draws"                       => :move(bo, :draw)
  "Bo discards"                    => :move(bo, :discard(none))
  "Bo discards 10C"                => :move(bo, :discard(9))
  "Dee joins"                      => :move(dee, :join)
  "Bo folds"                       => :move(bo, :fold)
  "Dee leaves"                     => :leave(dee)
  "noise 100"                      => :noise(100)
  "mend"                           => :mend
  "wait 0"                         => :wait(0)
  "autoplay 50"                    => :autoplay(50)
  "look"                           => :look
}

test "a fault may name a kind, a sender and a receiver" {
  expect step_of("lose") == :fault(Fault { effect: :lose })
  expect step_of("delay to Ann by 7") == :fault(Fault { effect: :delay(7), to: ann })
  expect step_of("repeat draw after 9") == :fault(Fault { effect: :repeat(9), kind: :draw })
  expect step_of("hold cards from Dee to Bo")
    == :fault(Fault { effect: :hold, kind: :cards, from: dee, to: bo })
}

test problem_after_opening {
  "Cy draws"                        => "3: nobody is named Cy"
  "Ann sings"                       => "3: can't make sense of 'Ann sings'"
  "Ann discards 1H"                 => "3: expected a card such as 7H, but found '1H'"
  "Dee deals to Dee"                => "3: Dee can't both deal and play"
  "Dee deals to Bo Bo"              => "3: Bo is named twice"
  "Dee deals a knockout to Ann"     => "3: a knockout needs at least two players"
  "Dee deals a knockout to Bo Bo"   => "3: Bo is named twice"
  "Dee deals a knockout to"         => "3: can't make sense of 'Dee deals a knockout to'"
  "wait -1"                         => "3: expected a number from 0 to 4294967295, but found '-1'"
  "wait 4294967296"                 => "3: expected a number from 0 to 4294967295, but found '4294967296'"
  "noise 101"                       => "3: expected a number from 0 to 100, but found '101'"
  "seed 2"                          => "3: the seed has to come before the first round"
  "Bo returns"                      => "3: Bo isn't away"
  "Bo leaves\nBo draws"             => "4: Bo is away"
  "Bo leaves\nBo folds"             => "4: Bo is away"
  "Bo leaves\nDee deals to Bo"      => "4: Bo is away"
  "Bo leaves\nBo returns\nBo draws" => "none"
  "people Cy"                       => "3: the people are already named"
}

test problem_in {
  "Ann draws"            => "1: a script begins by naming everyone, as in: people Ann Bo Dee Eve"
  "people Ann Ann"       => "1: Ann is named twice"
  "people Ann wait"      => "1: 'wait' can't be a name"
  "people Bo\nBo draws"  => "2: no round has begun. Begin one as in: Dee deals to Ann Bo"
  "people Bo\nlose beat" => "none"
}

test "a fault's words have to be in order" {
  expect problem_after_opening("lose to Bo from Ann").ends_with("but found 'from Ann'")
}

test "a table has at most twelve players" {
  twelve = "A B C D E F G H I J K L"
  expect problem_in("people {twelve} M Z\nZ deals to {twelve}") == "none"
  expect problem_in("people {twelve} M Z\nZ deals to {twelve} M")
    == "2: one deck is enough for only 12 players"
}
