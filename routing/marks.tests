type Stop = Int where 0 <= it < 600

test "marks agree with a Map" (changes: List<(Stop, u8)>) {
  var marks = Marks(600), model = Map<Size, Size>()
  for (stop, mark) in changes {
    marks.set(StopNumber(stop), mark)
    model[stop] = mark
  }

  for stop in 0..600 { expect marks.get(StopNumber(stop)) == model.get(stop) }
}
