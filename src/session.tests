test "an order is acknowledged, and the tree is drawn again" {
  var session = Session(7)
  reply = session.answer("house jewel A")

  expect reply[..2] == [
    "A jewel orchid moves into A. The moss is evicted, and loses its deposit. It",
    "won't flower in that light.",
  ]
  expect reply[3].starts_with("crown A jewel 0 ")
    and reply[reply.size - 1].starts_with("2 orders left")
  expect session.answer("move E H")[0] == "The diva goes from E to H. The tank goes from H to E."
  expect session.answer("prune H")[0] == "The diva in H is cut back, and drops 0 grains."
  expect session.answer("prune E") == ["You've given this season's orders. Type next."]
}

test "a mistake is explained, and costs nothing" {
  (line, message) = each(
    ("prune B", "Nobody lives in B."),
    ("house moss A", "There's already a cushion moss in A."),
    ("house", "Say who and where, as in: house wisp B"),
    ("write to the Sahara", "The office has no form for that. Type help for a list."),
  )
  var session = Session(7)

  expect session.answer(line) == [message]
  expect session.look() == Session(7).look()
}

test "any line at all is answered in one screen" (seed: u64, lines: List<Text>) {
  var session = Session(seed)
  for line in lines { expect screen.fits(session.answer(line)) }
}
