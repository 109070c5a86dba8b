// Helpers for tests that run a script, and read what it prints.
import ./cards { Card, parse_card }
import ./script
import ./simulation

// Returns what the program prints for the script, or with `--as` if there's a viewer.
pub fn run_script(text: Str, viewer: Str? = none) -> Text {
  parsed = script.parse(text)
  name = viewer else return simulation.run(parsed, none)
  simulation.run(parsed, parsed.names.find(name) else panic("the viewer is in the script"))
}

// These are the first lines of many scripts.
pub const table_of_two = "people Ann Bo Dee Eve\nDee deals to Ann Bo\n"
pub const knockout_of_two = "people Ann Bo Dee Eve\nDee deals a knockout to Ann Bo\n"

// Ann is dealt KD 4H 5H JH, and her first draw is 7H.
pub const table_of_three = "people Ann Bo Cy Dee Eve Flo\nDee deals to Ann Bo Cy\n"

// This is how `knockout_of_two` ends if Ann folds.
pub const bo_wins = "Bo wins, as everyone else has folded."

// Cards are printed in capitals, so the word "as" isn't the ace of spades.
pub fn cards_in(text: Str) -> List<Card> {
  text.words()
    .filter(word => word != "as")
    .filter_map(word => parse_card(word.trim_chars(ascii_set(".,;"))))
}

// Reads from a transcript each card that's announced as dealt to this person.
pub fn cards_dealt(text: Str, name: Str) -> List<Card> {
  text.lines()
    .filter(line => line.contains("[{name}] You draw") or line.contains("[{name}] You're dealt"))
    .flat_map(line => cards_in(line.cut_text("and hold").0))
}
