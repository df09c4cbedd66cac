import unicode

test "the short cut for ASCII folds case as Unicode does" (text: Text) {
  expect fold_case(text) == unicode.fold_simple(text)
}
