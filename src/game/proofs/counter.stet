part of counter

// Whoever came to two copies of a counter, they end the fortnight alike if their registers do.
pub proof fn fortnight_leaves_only_totals(a: Counter, b: Counter, was: Counter) {
  require a.is_fortnight_after(was) and b.is_fortnight_after(was)

  claim registers_differ(a, b) or identical(a, b)

  if not registers_differ(a, b) {
    prove every unloaded: Stock {
      if a.stock.is_after_trading(unloaded) and b.stock.is_after_trading(unloaded) {
        identical(a.stock, b.stock)
      }
    } by {
      stock.trading_leaves_only_totals(a.stock, b.stock, unloaded)
    }
  }
}
