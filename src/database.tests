fn stored(texts: [Text]) -> Field {
  field_of("F", :stored, texts.map(text => (value.infer(text), text)))
}

test "a field holds the kind that its values share" {
  expect stored(["1.50", "", "2"]).holds == Kind.number
  expect stored(["007", "x"]).holds == Kind.text
  expect stored(["TRUE"]).holds == Kind.boolean
  expect stored(["1", "#N/A"]).holds == Kind.mixed
}

test "text is marked only where it could be mistaken" {
  expect stored(["007", "'t Hooft"]).cells == ["007", "'t Hooft"]
  expect stored(["7", "007", "'t Hooft", "#1", "#N/A", "n/a"]).cells
    == ["7", "'007", "''t Hooft", "'#1", "#N/A", "n/a"]
}

test "each table gets a file of its own, inside the folder" {
  var files = Names()
  expect ["../Ünit", "a/b", "A:B"].map(name => file_name(edit files, name))
    == ["tables/___Ünit.csv", "tables/a_b.csv", "tables/A_B 2.csv"]
}

test "the records go in a CSV, and the rest in the schema" {
  table = NewTable { name: "S", file: "S.csv", record_count: 2, fields: [stored(["a,b", "=c"])] }
  expect table.to_csv() == "F\n\"a,b\"\n=c\n"
  expect json.encode(table)
    == `{"name":"S","file":"S.csv","record_count":2,"fields":[{"type":"stored","name":"F","holds":"text"}]}`
}
