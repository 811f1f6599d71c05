// The inductions behind the claims about meals.
part of evening

proof fn trades_when_it_may(market: Market, wires: Network, diary: Diary, end: Tick) {
  require market.is_diary(wires, diary)
  claim diary.statuses[..end].count(status => status == :trading)
    == range_list(0, end).count(tick => market.may_trade(wires, diary.stall, tick))

  if end > 0 { trades_when_it_may(market, wires, diary, end - 1) }
}

proof fn trades_or_has_trouble(market: Market, wires: Network, diary: Diary, end: Tick) {
  require market.is_diary(wires, diary)

  spec trading = diary.statuses[..end].count(status => status == :trading)
  spec troubled = range_list(0, end).count(tick => has_trouble(diary, tick))
  claim trading + troubled == max(min(end, diary.stall.closes) - diary.stall.opens, 0)

  if end > 0 { trades_or_has_trouble(market, wires, diary, end - 1) }
}
