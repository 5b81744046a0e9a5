// The ways in which a heading writes its number.
import unicode
import ./vocabulary { word_set }

const units = word_set("one two three four five six seven eight nine")

const teens =
  word_set("ten eleven twelve thirteen fourteen fifteen sixteen seventeen eighteen nineteen")

const tens = word_set("twenty thirty forty fifty sixty seventy eighty ninety")

const roman_units = ["", "I", "II", "III", "IV", "V", "VI", "VII", "VIII", "IX"]
const roman_tens = ["", "X", "XX", "XXX", "XL", "L", "LX", "LXX", "LXXX", "XC"]

pub fn is_digits(text: Str) -> Bool {
  not text.is_empty() and text.bytes.all(byte => byte.is_digit())
}

// From I to XCIX.
pub fn is_roman(text: Str) -> Bool {
  not text.is_empty()
    and roman_tens.any(ten => text.strip_prefix(ten) is some(unit) and roman_units.has(unit))
}

// Up to ninety-nine, in either case.
pub fn is_in_words(text: Str) -> Bool {
  (first, after_first) = unicode.split_prefix_where(text, unicode.is_letter)
  word = first.lower_ascii()
  var rest = after_first
  match rest.next_char() {
    some(joint) => tens.has(word) and joins_words(joint) and units.has(rest.lower_ascii())
    none => word == "zero" or units.has(word) or teens.has(word) or tens.has(word)
  }
}

// What follows the number that a text begins with, which may be of any size. It takes in all of
// "Twenty-One" or "2.5", so that no hyphen or point inside a number passes for its end.
pub fn strip_number(text: Str) -> Str? {
  var rest = try strip_number_word(text)
  loop {
    var next = rest.trim_prefix(" and")
    if not (next.next_char() is some(joint) and (joins_words(joint) or joint == '.')) {
      return rest
    }

    rest = strip_number_word(next) else return rest
  }
}

fn strip_number_word(text: Str) -> Str? {
  (word, rest) = unicode.split_prefix_where(text, unicode.is_word_char)
  upper = word.upper_ascii()
  is_number = is_digits(word)
    or is_in_words(word)
    or upper is "HUNDRED" | "C"
    or is_roman(upper.trim_start_chars(ascii_set("C")))
  if is_number { rest } else { none }
}

fn joins_words(char: Char) -> Bool { char is ' ' | '\u{a0}' | '-' | '\u{2010}' | '\u{2011}' }
