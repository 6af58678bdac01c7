// The places where a company shoots and its performers live.
import ./names

// `name` is as it was written. Compare places by `key`, which ignores how it was typed.
pub data Place { name: Text, key: Text }

pub fn Place.named(name: Str) -> Place { Place { name, key: names.key(name) } }
