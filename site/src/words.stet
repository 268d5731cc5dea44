// How the page words its figures.
import time
import ./game { Kind, Part }

const months: List<Text> = [
  "Jan", "Feb", "Mar", "Apr", "May", "Jun", "Jul", "Aug", "Sep", "Oct", "Nov", "Dec",
]

pub fn day(date: time.Date) -> Text { "{date.day} {months[date.month - 1]} {date.year}" }

// Writes the size of a number of tenths.
pub fn tenths(number: Int) -> Text { "{(number.abs() / 10).with_commas()}.{number.abs() % 10}" }

pub fn percent(chance: Int) -> Text { "{tenths(chance)}%" }

pub fn signed(swing: Int) -> Text {
  sign = if swing > 0 { "+" } else if swing < 0 { "−" } else { "" }
  "{sign}{tenths(swing)}"
}

pub table kind_title(kind: Kind) -> Str {
  :play => "Play"
  :hand => "Hands"
  :crib => "Crib"
}

pub table part_title(part: Part) -> Str {
  :pone_play   => "Non-dealer’s play"
  :dealer_play => "Dealer’s play"
  :pone_hand   => "Non-dealer’s hand"
  :dealer_hand => "Dealer’s hand"
  :crib        => "Crib"
}

pub fn owned_by(name: Str) -> Text {
  if name.ends_with("s") { "{name}’" } else { "{name}’s" }
}

expect [-5, 0, 12345].map(swing => signed(swing)) == ["−0.5", "0.0", "+1,234.5"]
