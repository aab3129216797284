import ../rules/market

test "there's something to stand on at exactly the steps that hold you" {
  number = each(1..=20)
  trip = Journey(market.crossing_at(number))
  layout = Layout(trip, number)
  for step in -2..trip.gate() + 5 {
    expect (layout.your_spot(step).y < camel_back) == trip.holds_you(step)
  }
}
