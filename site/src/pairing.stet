// The rule that every letter of both words belongs to one pairing, in order.
import json { Json }
import ./words { Letter, Words, can_pair, spelling }

part proofs/pairing

// How many letters a pairing takes from each word.
pub table Shape | upright: Size | turned: Size {
  one_to_one    | 1             | 1
  one_to_two    | 1             | 2
  two_to_one    | 2             | 1
}

pub Shape is Json

// The letters that share one piece of ink. Each side is in the order in which it's read.
pub data Pairing { upright: List<Letter>, turned: List<Letter> }
  where upright.size >= 1 and turned.size >= 1 and upright.size + turned.size <= 3

pub fn Pairing.shape(self) -> Shape {
  claim result.upright == @upright.size and result.turned == @turned.size

  if @upright.size == 2 { return :two_to_one }
  if @turned.size == 2 { :one_to_two } else { :one_to_one }
}

pub fn Pairing.name(self) -> Text { "{spelling(@upright)} and {spelling(@turned)}" }

// From left to right the pairings spell the upright word, and from right to left the turned one.
pub spec fn spell(pairings: [Pairing], words: Words) -> Bool {
  upright_letters(pairings) == words.upright and turned_letters(pairings) == words.turned
}

pub spec fn upright_letters(pairings: [Pairing]) -> [Letter] {
  last = pairings.last() else return []
  upright_letters(pairings[..pairings.size - 1]) + last.upright
}

pub spec fn turned_letters(pairings: [Pairing]) -> [Letter] {
  last = pairings.last() else return []
  last.turned + turned_letters(pairings[..pairings.size - 1])
}

// Pairs the start of the upright word with the end of the turned one, and so on inward. Each
// pairing has the shape that's wished for it, unless that would leave a letter with no partner.
pub fn pair_up(words: Words, wishes: [Shape]) -> List<Pairing> {
  claim spell(result, words)

  // Pairings that keep the rule come back just as they were, if their shapes are wished for.
  claim every wanted: List<Pairing> {
    if spell(wanted, words) and wishes == wanted.map(it => it.shape()) { result == wanted }
  }

  var pairings = List<Pairing>()
  var upright = words.upright[..], turned = words.turned[..]
  while not upright.is_empty() {
    invariant can_pair(upright.size, turned.size)
    invariant upright_letters(pairings) + upright == words.upright
    invariant turned + turned_letters(pairings) == words.turned
    invariant every wanted: List<Pairing> {
      if spell(wanted, words) and wishes == wanted.map(it => it.shape()) {
        pairings.is_prefix_of(wanted)
          and upright == upright_letters(wanted[pairings.size..])
          and turned == turned_letters(wanted[pairings.size..])
      }
    }

    prove every wanted: List<Pairing> {
      if pairings.size < wanted.size { first_comes_off(wanted[pairings.size..]) }
    } by {
      take_first(wanted[pairings.size..])
    }

    shape = next_shape(wishes.get(pairings.size) else :one_to_one, upright.size, turned.size)
    turned_left = turned.size - shape.turned
    pairings.push(Pairing { upright: upright[..shape.upright], turned: turned[turned_left..] })
    upright = upright[shape.upright..]
    turned = turned[..turned_left]
  }

  prove every wanted: List<Pairing> {
    if pairings.size < wanted.size { upright_letters(wanted[pairings.size..]).size > 0 }
  }

  pairings
}

fn next_shape(wish: Shape, upright_count: Size, turned_count: Size) -> Shape {
  proved require upright_count > 0 and can_pair(upright_count, turned_count)
  claim result.fits(upright_count, turned_count)

  if wish.fits(upright_count, turned_count) { return wish }
  if upright_count > turned_count { return :two_to_one }
  if upright_count < turned_count { :one_to_two } else { :one_to_one }
}

// Whether this shape can be taken from so many letters, and leave the rest able to be paired.
pub fn Shape.fits(self, upright_count: Size, turned_count: Size) -> Bool {
  @upright <= upright_count
    and @turned <= turned_count
    and can_pair(upright_count - @upright, turned_count - @turned)
}
