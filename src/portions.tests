import ./samples { joined }

type Small = Int where 0 <= it <= 3
type Width = Int where 1 <= it <= 9

test "neighbors in one file make a run" {
  runs = [Run { file: 0, first: 1, count: 2 }, Run { file: 1, first: 3, count: 1 }]
  expect runs_of(expand(runs)) == runs
  expect total(runs) == 3
}

test "runs hold the portions that they were made from" (pairs: List<(Small, Small)>) {
  portions = pairs.map(((file, index)) => Portion { file, index })
  expect expand(runs_of(portions)) == portions
}

test "a file's portions join up to the file" (contents: List<u8>, width: Width) {
  payloads = split(contents, width)
  expect payloads.size == contents.size.ceil_div(width)
  expect joined(payloads) == contents
}

fn sizes_and_bytes(payloads: [Payload]) -> List<(Int, List<u8>)> {
  payloads.map(payload => (Int(payload.size), joined([payload])))
}

test "zeros are cut like any other file" (bytes: u8, width: Width) {
  expect sizes_and_bytes(zeros(bytes, width))
    == sizes_and_bytes(split(List.filled(bytes, u8(0)), width))
}

test "a long portion of zeros is written in full" {
  bytes = each(65_536, 65_537, 65_538, 200_000)
  expect joined(zeros(bytes, 200_000)) == List.filled(bytes, u8(0))
}

test "chosen indexes make the same runs as their portions" (choices: List<Bool>) {
  chosen = expand([Run { file: 7, first: 0, count: choices.size }])
    .filter(portion => choices[portion.index])
  expect runs_where(7, choices.size, index => choices[index]) == runs_of(chosen)
}
