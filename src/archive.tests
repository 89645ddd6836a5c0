test "the first copy of a portion is kept, and gets the only receipt" {
  var archive = Archive.new()
  portion = Portion { file: 0, index: 3 }
  expect archive.store(portion, portions.payload_of([1]), 10)
  expect not archive.store(portion, portions.payload_of([2]), 20)
  expect archive.portions.get(portion) == Stored { payload: portions.payload_of([1]), at: 10 }
  expect archive.receipts.map(receipt => receipt.portion()) == [portion]
}
