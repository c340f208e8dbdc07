// Decides which tiles are kept, and where they go, when the words or their pairings change.
import ./pairing { Pairing }
import ./tile { Tile }
import ./words { Letter }

// Gives a tile for each of the new pairings, or none where there's no old one to have. A tile stays
// with its own letters if it can. Otherwise it takes a free place that has the same letters.
pub fn kept_tiles(tiles: [Frozen<Tile>], pairings: [Pairing]) -> List<Frozen<Tile>?> {
  claim are_in_place(result, tiles, pairings)

  old_pairings = tiles.map(tile => tile.pairing)
  var kept = List<Frozen<Tile>?>.filled(pairings.size, none), spare = List<Frozen<Tile>>()
  for i, tile in tiles {
    invariant are_in_place(kept, tiles, pairings) and every other in spare { tiles.has(other) }

    if own_place(i, old_pairings, pairings) is some(place) and pairings[place] == tile.pairing {
      kept[place] = tile
    } else {
      spare.push(tile)
    }
  }

  for tile in spare {
    invariant are_in_place(kept, tiles, pairings)

    for place, pairing in pairings {
      if pairing == tile.pairing and has_room(kept[place], tile) {
        kept[place] = tile
        break
      }
    }
  }

  kept
}

spec fn are_in_place(kept: [Frozen<Tile>?], tiles: [Frozen<Tile>], pairings: [Pairing]) -> Bool {
  kept.size == pairings.size and every i, occupant in kept {
    if occupant is some(tile) { tile.pairing == pairings[i] and tiles.has(tile) }
  }
}

// A blank tile gives way to one that has ink.
fn has_room(occupant: Frozen<Tile>?, tile: Tile) -> Bool {
  occupant is not some(other) or (other.is_blank() and not tile.is_blank())
}

// The new pairing that begins at the same letter of the upright word as an old one did.
fn own_place(old_place: Int, before: [Pairing], after: [Pairing]) -> Int? {
  (old_word, new_word) = (before.flat_map(it => it.upright), after.flat_map(it => it.upright))
  starts(after).find(try followed(starts(before)[old_place], old_word, new_word))
}

fn starts(pairings: [Pairing]) -> List<Int> {
  List.filled_by(pairings.size, i => pairings[..i].sum(pairing => pairing.upright.size))
}

// Where a letter has gone, if it's in the beginning or the ending that the two words share.
fn followed(position: Int, old_word: [Letter], new_word: [Letter]) -> Int? {
  beginning = shared_beginning(old_word, new_word)
  ending = shared_beginning(old_word[beginning..].reversed(), new_word[beginning..].reversed())
  if position < beginning { return position }
  if position >= old_word.size - ending { position + new_word.size - old_word.size } else { none }
}

fn shared_beginning(one: [Letter], other: [Letter]) -> Int {
  var size = 0
  while size < min(one.size, other.size) and one[size] == other[size] { size += 1 }
  size
}
