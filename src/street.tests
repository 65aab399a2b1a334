import ./author

test "the words read from left to right and then down, and never overlap" (
  nesting: author.Nesting,
  seed: Int,
  heap_width: u8,
  heap_height: u8,
) {
  words = sentence.words(author.make_up(nesting, seed))
  finish = Finish { width: F64(heap_width), height: F64(heap_height) }
  street = lay_out(words, finish)
  expect street.places.map(place => place.word) == words
  expect (street.height / street.width).is_near(297.0 / 210, 0.001)

  var row = 0, reached = street.left()
  for place in street.places {
    if place.row != row {
      expect place.row == row + 1
      row += 1
      reached = street.left()
    }

    expect place.x - word_width(place.word) / 2 >= reached - 0.001
    reached = place.x + word_width(place.word) / 2
    expect reached <= street.right() + 0.001

    // The heap has its room to itself.
    if row == street.rows.size - 1 and place.word.role is not :verb(_) {
      expect reached <= street.right() - finish.width + 0.001
    }
  }

  expect row == street.rows.size - 1
  expect street.rows[row].ground - street.rows[row].ceiling > finish.height
}

expect row_ends([5.0, 1, 1, 1, 1, 1, 4, 1], 3) == [1, 6, 8]
expect row_ends([9.0, 1, 1], 3) == [1, 2, 3]
expect row_ends([9.0, 1, 1], 1) == [3]
