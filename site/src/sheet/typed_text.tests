// Where the runs are drawn is tested by test/reading_order.mjs.

type Key = Int where 0 <= it < 12

const keys: List<Text> = ["5", "٥", " ", "-", ".", "+", "(", ")", "]", "a", "ד", "م"]

test "the runs are the whole line in order, and every digit is in a number" (
  pressed: List<Key>,
  other: Text,
) {
  line = each(pressed.map(at => keys[at]).join(""), other)
  var joined = ""
  for run in runs(line) {
    match run {
      :words(words) => {
        expect not words.chars.any(c => unicode.is_digit(c))
        joined.add(words)
      }
      :number(number) => {
        expect not number.chars.any(c => unicode.is_letter(c))
        joined.add(number)
      }
    }
  }

  expect joined == line
}
