// The channels of one universe that a list names.
fn listed(list: Str, id: UniverseId) -> List<Int> {
  set = parse(list) else panic("the list is good")
  List.filled_by(512, i => i + 1).filter(channel => set.has(id, channel))
}

test "an item names one channel, or a range with both its ends, in its own universe" {
  expect listed("1/3,2/10-12", 1) == [3]
  expect listed("1/3,2/10-12", 2) == [10, 11, 12]
  expect listed("1/3,2/10-12", 3) == []
  expect listed("63999/1-512", 63_999).size == 512
}

test "items may come in any order, repeat or overlap" {
  expect listed("1/3-4,1/512,2/1,1/2-3,1/512", 1) == [2, 3, 4, 512]
}

test "a number is decimal, and may have zeros in front, up to five digits" {
  expect listed("00010/00010-00011", 10) == [10, 11]
  expect parse(each("000001/1", "1/000001", "1/1-000001")) is none
}

test "one bad item spoils a list, wherever it comes" {
  out_of_range: List<Str> = [
    "0/1", "64000/1", "65537/1", "1/0", "1/513", "1/0-1", "1/1-513", "1/5-4",
  ]
  incomplete: List<Str> = ["", "1", "1-2", "/", "/1", "1/", "1/-", "1/2-", "1/-2"]
  too_much: List<Str> = ["1/2/3", "1//2", "1/2-3-4", "1/2--3", "1-2/3", "1/2-1/3", "1/2;1/3"]
  not_digits: List<Str> = [
    "+1/2", "1/+2", "1/2-+3", " 1/2", "1/2 ", "1/2\n", "1/1_0", "1/0x1", "1/٢",
  ]
  for bad in out_of_range + incomplete + too_much + not_digits {
    expect parse(bad) is none and parse("1/2,{bad}") is none and parse("{bad},1/2") is none
  }
}

type FewUniverses = Int where 1 <= it <= 3

test "a list names just the channels of its items" (items: List<(FewUniverses, Channel, Channel)>) {
  list = items
    .map(((id, a, b)) => if a == b { "{id}/{a}" } else { "{id}/{min(a, b)}-{max(a, b)}" })
    .join(",")
  expect (parse(list) is none) == items.is_empty()
  set = parse(list) else return
  for universe in 1..=4 {
    for channel in 1..=512 {
      expect set.has(universe, channel)
        == items.any(((id, a, b)) => id == universe and min(a, b) <= channel <= max(a, b))
    }
  }
}
