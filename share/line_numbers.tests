expect parse("7, 1-3 , 2") == some([1, 2, 3, 7])
expect parse("4 – 5") == some([4, 5])
expect parse(each("", "1,", "0", "3-1", "1-", "-1", "1-2-3", "1 2", "a", "10000")) is none

expect format([7, 1, 2, 3, 9, 10]) == "1–3, 7, 9–10"
expect describe([]) == "no lines" and describe([3]) == "line 3" and describe([3, 5]) == "lines 3, 5"

test "what's written reads back" (first: Number, offsets: List<u8>) {
  numbers = [first] + offsets.filter_map(offset => Number.of(first + offset % 16))
  read_back = parse(format(numbers)) else never
  expect Set.of(read_back) == Set.of(numbers)
}
