// The places where a company shoots and its performers live.
import ./names

// `name` is as it was written. Compare places by `key`, which ignores how it was typed.
pub type Place { pub readonly name: Text, pub readonly key: Text }
  // A comment never becomes part of a place, where it would make another one and bring travel.
  claim not @name.has('#')

pub fn Place.named(name: Str) -> Place { Place { name, key: names.key(name) } }
