// The two words of a design, and reading them from what someone has typed.
import unicode
import ./ink { Side }

pub const max_letters = 12

pub type Letter =
  | a
  | b
  | c
  | d
  | e
  | f
  | g
  | h
  | i
  | j
  | k
  | l
  | m
  | n
  | o
  | p
  | q
  | r
  | s
  | t
  | u
  | v
  | w
  | x
  | y
  | z

pub type Word = List<Letter> where 1 <= it.size <= max_letters

// The upright word is read as the sheet lies, and the turned word after a half turn.
pub data Words { upright: Word, turned: Word } where can_pair(upright.size, turned.size)

pub type Mistake = no_word | not_a_letter(Char) | too_long | too_uneven(shorter: Int, longer: Int)

// One letter can stand against two at most, so neither word may be over twice as long as the other.
pub fn can_pair(upright_count: Size, turned_count: Size) -> Bool {
  upright_count <= 2 * turned_count and turned_count <= 2 * upright_count
}

pub fn Words.read_from(self, side: Side) -> [Letter] {
  if side == :upright { @upright } else { @turned }
}

// If just one word is given, it's read both ways.
pub fn Words.parse(first: Str, second: Str) -> Words fails Mistake {
  upright = parse_word(if first.is_blank() { second } else { first })
  turned = parse_word(if second.is_blank() { first } else { second })
  if not can_pair(upright.size, turned.size) {
    fail Mistake.too_uneven(min(upright.size, turned.size), max(upright.size, turned.size))
  }

  Words { upright, turned }
}

// Case, accents and spaces are dropped, since the skeletons have none of them.
fn parse_word(text: Str) -> Word fails Mistake {
  var letters = List<Letter>()
  for char in unicode.nfd(text).chars {
    if char.is_space() or is_accent(char) { continue }
    letters.push(Letter.from_name("{char}".lower_ascii()) else fail Mistake.not_a_letter(char))
  }

  if letters.is_empty() { fail Mistake.no_word }
  if letters.size > max_letters { fail Mistake.too_long }
  letters
}

fn is_accent(char: Char) -> Bool { 0x300 <= Int(char) <= 0x36f }

pub fn spelling(letters: [Letter]) -> Text {
  claim spells(result, letters)

  var text = ""
  for letter in letters { text.push('a' + u8(Int(letter))) }
  text
}

pub spec fn spells(text: [u8], letters: [Letter]) -> Bool {
  text.size == letters.size and every i, letter in letters { text[i] == 'a' + Int(letter) }
}

// What a design is called, from the spellings of its two words.
pub fn title(upright: Str, turned: Str) -> Text {
  if upright == turned { upright } else { "{upright} / {turned}" }
}

// Reads back what `spelling` wrote, and nothing else.
pub fn Words.from_spellings(first: Str, second: Str) -> Words? {
  claim every words: Words {
    if spells(first, words.upright) and spells(second, words.turned) { result == words }
  }

  (upright, turned) = (try word_spelled(first), try word_spelled(second))
  if can_pair(upright.size, turned.size) { Words { upright, turned } } else { none }
}

fn word_spelled(text: Str) -> Word? {
  claim every word: Word {
    if spells(text, word) { result == word }
  }

  if not 1 <= text.size <= max_letters or text.bytes.any(byte => byte is not 'a'..='z') {
    return none
  }

  text.bytes.map(byte => Letter.all[Int(byte) - 'a'])
}

pub fn Mistake.advice(self) -> Text {
  match self {
    :no_word => "Type a word to begin."
    :not_a_letter(char) => "There's no skeleton for “{char}”. Use the letters A to Z."
    :too_long => "Keep each word to {max_letters} letters."
    :too_uneven(shorter, longer) => {
      "One letter can stand against two at most, so {shorter.with_noun("letter", "letters")}"
        + " can't be paired with {longer}. Try words that are closer in length."
    }
  }
}
