// Places, as the page writes them.

const words: List<Text> = [
  "first", "second", "third", "fourth", "fifth", "sixth", "seventh", "eighth", "ninth", "tenth",
]

// Gives "second", and after the tenth, "11th".
pub fn in_words(place: Int) -> Text { words.get(place - 1) else short(place) }

// Gives "2nd".
pub fn short(place: Int) -> Text {
  suffix = match (place % 100, place % 10) {
    (11..=13, _) => "th"
    (_, 1) => "st"
    (_, 2) => "nd"
    (_, 3) => "rd"
    else => "th"
  }

  "{place}{suffix}"
}

expect [1, 2, 3, 10, 11, 22].map(in_words) == ["first", "second", "third", "tenth", "11th", "22nd"]

expect [1, 3, 4, 12, 13, 21, 111].map(short)
  == ["1st", "3rd", "4th", "12th", "13th", "21st", "111th"]
