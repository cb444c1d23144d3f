// The lemmas behind food.stet's claims.
part of food

proof fn stores_bounded(days: [Entry], count: Count, earlier: Date, later: Date) {
  require earlier <= later
  claim stores_since(days, count, later) - stores_since(days, count, earlier)
    <= stores_gained(days, earlier, later)
}

proof fn feed_bounded(made: [Visit], count: Count, earlier: Date, later: Date) {
  require earlier <= later
  claim handled_since(made, count, later) - handled_since(made, count, earlier)
    <= feed_gained(made, earlier, later)
}
