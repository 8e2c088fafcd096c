// Finds pens whose names are so alike that one is probably a slip for the other.
import ./records { Move, Name }

// A pen as it's first written in the move log.
pub data Mention { pen: Text, line: Int }

pub data LookAlike { first: Mention, later: Mention }

// Takes the moves in the order of the file, and pairs each pen with the first that it matches.
pub fn find_look_alikes(moves: [Move]) -> List<LookAlike> {
  var pairs = List<LookAlike>(), known = Set<Text>(), firsts = Map<Text, Mention>()
  for move in moves {
    for place in [move.from, move.to] {
      :pen(name) = place else continue
      if not known.add(name.key) { continue }

      (key, mention) = (loose_key(name), Mention { pen: name.text, line: move.line })
      if firsts.get(key) is some(first) {
        pairs.push(LookAlike { first, later: mention })
      } else {
        firsts[key] = mention
      }
    }
  }

  pairs
}

// Leaves out capitals, spaces and hyphens, including the two that are pasted in from typeset text.
fn loose_key(name: Name) -> Text {
  Text.from_chars(
    name.key.char_list().filter(char => char is not ' ' | '-' | '\u{2010}' | '\u{2011}')
  )
}
