// The places where a company shoots and its performers live.
import ./lines { Line }
import ./names

// `name` is as it was written. Compare places by `key`, which ignores how it was typed.
pub type Place { pub readonly name: Text, pub readonly key: Text }
  // A comment never becomes part of a place, where it would make another one and bring travel.
  claim not @name.has('#')

pub fn parse(line: Line, name: Str) -> Place {
  claim fails == name.has('#')

  if name.has('#') {
    fail line.mistake("a place can't have # in it: a comment needs a line of its own")
  }

  Place { name, key: names.key(name) }
}
