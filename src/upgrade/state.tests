test "an earlier version's board is planned again at startup" (first: BoardV1, second: BoardV2) {
  saved = each(BoardV2.upgrade(first), second)
  expect BoardV2.upgrade(first).title == first.title
  expect Board.upgrade(saved) == Board { title: saved.title, review_at: review_at_startup }
}
