// The staff's own first line for an alert's captions.
import unicode

const max_chars = 40

// The text isn't escaped yet.
pub type Heading { pub readonly text: Text }
  claim is_fit_for_air(@text)

// It's one short line, and tells a reader of either language that this is a drill.
spec fn is_fit_for_air(text: Str) -> Bool {
  1 <= text.char_count() <= 40
    and not text.chars.any(c => c.is_unsafe_to_print())
    and text.contains("訓練")
    and has_word(text.lower_ascii(), "drill")
    and not text.contains("訓練ではありません")
    and not text.contains("訓練ではない")
    and not text.contains("訓練ではなく")
    and not text.lower_ascii().contains("not a drill")
}

// Somewhere, it has no letter directly before or after it.
spec fn has_word(text: [u8], word: [u8]) -> Bool {
  any at in 0..text.size {
    appears_at(text, word, at)
      and not is_letter_at(text, at - 1)
      and not is_letter_at(text, at + word.size)
  }
}

spec fn is_letter_at(text: [u8], at: Int) -> Bool {
  0 <= at < text.size and text[at] is 'a'..='z' | 'A'..='Z'
}

// The Japanese are matched as they're spelled, and the English in any case.
const japanese_denials = ["訓練ではありません", "訓練ではない", "訓練ではなく"]
const english_denial = "not a drill"

const no_denial: Text =
  "must not have {japanese_denials.join(", ")} or {english_denial.upper_ascii()}"

pub table Problem | message: Str {
  wrong_length    | "must have 1 to 40 characters, apart from spaces around them"
  has_control     | "must be UTF-8 with no control character, such as a line break"
  unmarked        | "must have both 訓練 and DRILL, so that nobody takes it for a real alert"
  inside_word     | "must have a DRILL with no letter A to Z directly before or after it"
  denies_drill    | no_denial
}

pub fn Heading.parse(given: Str) -> Heading {
  claim succeeds == is_fit_for_air(unicode.trim(given))
  claim if succeeds { result.text == unicode.trim(given) }

  text = unicode.trim(given)
  if text.chars.any(c => c.is_unsafe_to_print()) { fail Problem.has_control }
  if not (1 <= text.char_count() <= max_chars) { fail Problem.wrong_length }

  // No other line of a caption says that it's a drill, and a viewer may read only one language.
  drill = find_word(text.lower_ascii(), "drill")
  if drill is :absent or not text.contains("訓練") { fail Problem.unmarked }
  if drill is :inside_word { fail Problem.inside_word }
  if has_denial(text) { fail Problem.denies_drill }
  Heading { text }
}

// A word is alone if any one of its appearances is.
type Appearance = absent | inside_word | alone

fn find_word(text: [u8], word: [u8]) -> Appearance {
  claim (result is :alone) == has_word(text, word)

  var found = Appearance.absent
  for at in 0..text.size {
    if not text[at..].starts_with(word) { continue }
    neighbors = [text.get(at - 1), text.get(at + word.size)]
    if not neighbors.any(byte => byte is some(b) and b.is_letter()) { return :alone }
    found = :inside_word
  }

  found
}

fn has_denial(text: Str) -> Bool {
  japanese_denials.any(denial => text.contains(denial))
    or text.lower_ascii().contains(english_denial)
}
