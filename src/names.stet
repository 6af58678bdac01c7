// Compares the names that people type: places and scene numbers.
import unicode

// Two names have the same key if they differ only in case, in the spaces between their words, in
// marks that can't be seen or in how an accent was typed.
pub fn key(name: Str) -> Text {
  // Turkish pairs i with İ and ı with I, and other languages pair i with I, so all four are one.
  folded = unicode.name_key(unicode.words(without_marks(name)).join(" "))
  unicode.nfd(folded).replace("ı", "i").replace("i\u{307}", "i")
}

// Leaves out the marks that can't be seen, which come along with pasted text.
pub fn without_marks(text: Str) -> Text {
  var visible = ""
  for char in text.chars {
    if not unicode.is_default_ignorable(char) { visible.push_char(char) }
  }

  visible
}

// There's nothing in this text that can be seen.
pub fn is_blank(text: Str) -> Bool {
  text.chars.all(char => char.is_space() or unicode.is_default_ignorable(char))
}
