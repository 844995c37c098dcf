fn listed(text: Str) -> Text? { Candidates.read(text)?.text() }

test "grades and ranges are merged in rising order" {
  expect listed("1.5") == "1.5"
  expect listed("1:1.3:0.1") == "1,1.1,1.2,1.3"
  expect listed("2, 1:1.55:0.25,1.5,0") == "0,1,1.25,1.5,2"
  expect listed("100:100:100") == "100"
  expect Candidates.usual() == Candidates.read("0.8:2.4:0.1")
}

test "anything else is refused" {
  expect listed(each("", "1,", "x", "-1", "101", "1.00001", "1:2", "2:1:1", "1:2:0", "1:2:1:1"))
    is none
}
