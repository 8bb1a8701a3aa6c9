import ./helpers { range }

fn find_in_one_order(ranges: [Str]) -> List<Bool> {
  find(ranges.map(text => Listing { order_key: "a", numbers: range(text) }))
}

test "ranges that touch share no number, and ones that have an end in common do" {
  expect find_in_one_order(["503-555-0000 to 9999", "503-556-0000", "504-555-0000"])
    == [false, false, false]
  expect find_in_one_order(["503-556-0000 to 0005", "503-555-9999 to 503-556-0000"]) == [true, true]
}

test "a range makes a duplicate of every row inside it" {
  expect find_in_one_order(["503-555-0009", "503-555-0002", "503-555-0001 to 0009", "503-555-0010"])
    == [true, true, true, false]
}

type Few = Int where 0 <= it <= 9
type Key = a | b
data Drawn { key: Key, first: Few, more: Few? }

fn Drawn.lines(self) -> List<Int> {
  more = @more else return []
  List.filled_by(1 + more / 3, at => @first + at)
}

test "the duplicates are those found by comparing every number" (drawn: List<Drawn>) {
  listings = drawn.map(row => Listing {
    order_key: row.key.name,
    numbers: row.lines().last().map(last => range("503-555-000{row.first} to {last.zero_pad(4)}")),
  })

  expect find(listings) == drawn.map(
    row => row.lines()
      .any(line => drawn.count(other => other.key == row.key and other.lines().has(line)) > 1)
  )
}
