// The places where a company shoots and its performers live.
import unicode

// `name` is as it was written. Compare places by `key`, which ignores case.
pub data Place { name: Text, key: Text }

pub fn Place.named(name: Str) -> Place { Place { name, key: unicode.name_key(name) } }
