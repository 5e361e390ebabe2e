test "the filter gives the middle one of the last three readings" (readings: List<Position>) {
  var filter = PositionFilter()
  for at, reading in readings {
    position = filter.add(reading)
    if at < 2 {
      expect position is none
    } else {
      expect position == readings[at - 2..at + 1].sorted()[1]
    }
  }
}
