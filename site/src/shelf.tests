test "only someone's own tunes are kept, and each just once" {
  mine = Sheet { text: "C D E" }
  var shelf = Shelf { open: examples.minuet }
  for next in [Sheet {}, mine, mine, examples.minuet, mine, Sheet {}] { shelf.turn_to(next) }
  expect shelf == Shelf { open: Sheet {}, others: [mine] }
}
