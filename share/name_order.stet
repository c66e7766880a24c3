// The order in which people are listed by name. It's the same on the server and in every browser.
import unicode
import extra/text_order

// Sorting by this ignores case, accents and extra spaces, unless two names differ in nothing else.
pub fn name_order(name: Str) -> (Text, Text) {
  (text_order.sort_key(unicode.words(name).join(" ")), name)
}
