expect parse(" 137,5° ") == 137_500
expect parse("99.5016") == 99_502
expect parse(each("", "wide", "0.9", "180.001", "-137", "1e400", "nan")) is none
expect typed(90_050) == "90.050"
expect nudged(golden, -8) == 137_500
expect nudged(179_950, 100) == widest and nudged(1_050, -100) == narrowest

test "any angle reads back as it's typed" (angle: Angle) { expect parse(typed(angle)) == angle }
