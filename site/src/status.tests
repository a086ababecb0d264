test "the advice leads toward a note, and then says what that can do" {
  (mild, deadly) = (Note { pitch: 70, load: 0.9 }, Note { pitch: 70, load: 1.1 })
  expect advice_for(mild, 60).starts_with("Slide")
  expect advice_for(mild, 68).ends_with("higher.") and advice_for(mild, 71).ends_with("lower.")
  expect advice_for(mild, 70).starts_with("It rings")
  expect advice_for(deadly, 70).starts_with("This is a note that breaks it.")
  expect advice_for(none, 70).starts_with("This glass has no note")
}

test "of two notes that are close together, the stronger is labeled" {
  notes = [
    Note { pitch: 54, load: 0.6 },
    Note { pitch: 71, load: 0.7 },
    Note { pitch: 72, load: 1.2 },
  ]
  expect labels_for(notes) == [
    Label { name: "C5", percent: 50.0, breaks_it: true },
    Label { name: "F♯3", percent: 25.0, breaks_it: false },
  ]
}

expect percent(40_000) == "4.00%" and percent(40_001) == "4.01%"
