test "columns are matched by name, and an ignored one may be in either file" {
  schema = Schema.new(["a", "run", "b"], ["b", "a", "x", "x"], Rules { ignored: ["run", "x"] })
  expect schema.names == ["a", "b"]
  expect schema.layout(:old_file) == Layout { width: 3, columns: [0, 2] }
  expect schema.layout(:new_file) == Layout { width: 4, columns: [1, 0] }
}

test "no field is left out of the comparison unless the user says so" {
  expect Schema.new(["a", "b"], ["a"], Rules {}) fails :missing_field("b", :new_file)
  expect Schema.new(["a"], ["a", "b"], Rules {}) fails :missing_field("b", :old_file)
  expect Schema.new(["a"], ["a", "a"], Rules {}) fails :repeated_field("a", :new_file)
}

test "a rule has to name a field, and leave something to compare" {
  expect Schema.new(["a"], ["a"], Rules { ignored: ["A"] }) fails :unknown_field("A")
  expect Schema.new(["a"], ["a"], Rules { numbers: ["*", "b"] }) fails :unknown_field("b")
  expect Schema.new(["a"], ["a"], Rules { ignored: ["a"] }) fails :nothing_to_compare
}
