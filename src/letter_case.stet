// How names and matched text are compared.
import unicode

// Spreadsheets ignore case in names and in matched text.
pub fn fold_case(text: Str) -> Text {
  if text.is_ascii() { text.lower_ascii() } else { unicode.fold_simple(text) }
}
