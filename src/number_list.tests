test "a list reads back as it prints" (first: u32, others: List<u32>) {
  list = NumberList { items: [first] + others }
  expect NumberList.read("{list}") == list
}

test "a number may have leading zeros" {
  expect NumberList.read("007,{"0".repeat(30)}1") == NumberList { items: [7, 1] }
}

test "only digits with commas between are a list" {
  text =
    each("", ",", "1,", ",1", "1,,2", "1, 2", " 1", "1 2", "+1", "-0", "1.0", "1_0", "0x1", "٣")
  expect NumberList.read(text) is none
}

test "a number that's too large doesn't wrap round" {
  expect NumberList.read(each("4294967296", "1,18446744073709551617")) is none
}
