expect "{DisjointLimits {}}" == "the two drift limits have no speed in common"
expect WrongClock.repeated("a").text() == "expected two different clocks, but both are a"
expect WrongClock.unrelated("c").text() == "the relation isn't about the clock c"
expect "{NoRange.unbounded}" == "the range is unbounded until a message has gone each way"
expect "{NoRange.overflow}" == "the range doesn't fit in 64 bits"
