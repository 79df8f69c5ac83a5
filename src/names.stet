// Decides which typed names are the same name.
import unicode

// Names that look alike get one spelling, whatever their case, spacing or invisible characters.
// Otherwise a repair of "GFP", or of a name that was pasted in, could be missed by the part's
// tests.
pub fn plain_name(typed: Str) -> Text {
  visible = unicode.split_where(typed, c => unicode.is_default_ignorable(c)).join("")
  unicode.name_key(unicode.words(visible).join(" "))
}

test "a saved name gets the spelling of its sheet's, whichever version saved it" (typed: Text) {
  saved = each(plain_name(typed), unicode.name_key(typed))
  expect plain_name(saved) == plain_name(typed)
}
