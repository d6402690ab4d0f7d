expect Span.whole(Arm.through(28, 13)).route() == "3, 16, 29 … 393"
expect Span.whole(Arm { family: 89, first: 44 }).route() == "45, 134, 223, 312"
expect Span { arm: Arm.through(28, 13), inner: 1, outer: 2 }.route() == "16, 29"
