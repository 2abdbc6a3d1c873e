// Notes are listed as [20s, 50s, 100s, 200s, 500s, 1000s].

expect parse("9999x1000,0x20,300x100") == [0, none, 300, none, none, 9999]
expect parse(each("", ",", "5x50,", ",5x50", "5x50,,5x100", "50", "5X50")) fails :bad_refill
expect parse(each("10000x50", "-1x50", "x50", "1.5x50", "5x50, 5x100")) fails :bad_count
expect parse(each("5x10", "5x", "5x50 5x100", "5x50x100")) fails :bad_note
expect parse(each("5x50,5x50", "0x50,5x100,6x050")) fails :repeated_note

test "a load only changes a listed count that's above 0" {
  expect edited([none, 0, 1, 5, 5, none], [7, 7, 7, 0, none, none]) == [none, 0, 7, 0, 5, none]
}
