// What a customer typed, drawn so that it reads as they meant it. Next to Arabic or Hebrew, a
// browser would take a number's groups for words, and lay them out from right to left.
import unicode

pub view TypedText(text: Str) {
  for i, line in text.lines() key i {
    if i > 0 { "\n" }
    if line.chars.any(c => is_right_to_left(c)) { <MixedLine line={line}/> } else { "{line}" }
  }
}

view MixedLine(line: Str) {
  has_other_letters = line.chars.any(c => unicode.is_letter(c) and not is_right_to_left(c))

  <span dir={if has_other_letters { "ltr" } else { "rtl" }}>
    for i, run in runs(line) key i {
      match run {
        :words(words) => "{words}"
        :number(number) => <bdo dir="ltr">{number}</bdo>
      }
    }
  </span>
}

// The blocks that Unicode keeps for such scripts, and its marks that turn the direction that way.
fn is_right_to_left(c: Char) -> Bool {
  c is '\u{590}'..='\u{8ff}' | '\u{fb1d}'..='\u{fdff}' | '\u{fe70}'..='\u{fefc}'
    | '\u{10800}'..='\u{10fff}' | '\u{1e800}'..='\u{1efff}' | '\u{200f}' | '\u{202b}' | '\u{202e}'
    | '\u{2067}'
}

type Run = words(Text) | number(Text)

// A number takes in all of its groups, whatever is between them, until the words begin again.
fn runs(line: Str) -> List<Run> {
  chars = line.chars.list()
  is_wording = wording(chars)
  var found = List<Run>(), done = 0, from = 0
  for to in 0..=chars.size {
    if to < chars.size and not is_wording[to] { continue }
    if number_in(chars, from, to) is some((start, end)) {
      found.push(:words(text_of(chars[done..start])))
      found.push(:number(text_of(chars[start..end])))
      done = end
    }

    from = to + 1
  }

  found.push(:words(text_of(chars[done..])))
  found
}

// Which characters are letters, or brackets that have letters between them.
fn wording(chars: [Char]) -> List<Bool> {
  var is_wording = chars.map(c => unicode.is_letter(c)), opened = List<Int>()
  for at, c in chars {
    if c is '(' | '[' { opened.push(at) }
    if c is ')' | ']' and opened.pop() is some(start) and is_wording[start..at].has(true) {
      is_wording[start] = true
      is_wording[at] = true
    }
  }

  is_wording
}

// Where the number starts and ends in a stretch between words, with its signs and brackets.
fn number_in(chars: [Char], from: Int, to: Int) -> (Int, Int)? {
  stretch = chars[from..to]
  if not stretch.any(c => unicode.is_digit(c)) { return none }
  first = try stretch.find_where(c => unicode.is_digit(c) or c is '+' | '(' | '[' | '$' | '#')
  last = try stretch.find_last_where(c => unicode.is_digit(c) or c is ')' | ']' | '%' | '¼'..='¾')

  // A point that's straight after a word is a period.
  has_point = chars[..from + first] is ['.'] | [.., ' ', '.']
  (from + first - Int(has_point), from + last + 1)
}

fn text_of(chars: [Char]) -> Text { chars.map(c => "{c}").join("") }
