const header = "code,name,L,a,b,spools\n"

test "a chart is read by its column names" {
  chart = parse(
    "spools,code,shelf,name,L,a,b\r\n2, R1 ,top,\"Red, deep\",40.5,60,-3\r\n0,W,,White,96,0,1\r\n"
  )
  expect chart.threads == [
    Thread {
      code: "R1",
      name: "Red, deep",
      color: Lab { l: 40.5, a: 60.0, b: -3.0 },
      is_in_stock: true,
    },
    Thread { code: "W", name: "White", color: Lab { l: 96.0, a: 0.0, b: 1.0 }, is_in_stock: false },
  ]
}

test "a bad cell is refused with its column and line" {
  (row, column) = each(
    (Text(",Red,40,60,30,1"), "code"),
    ("{"R".repeat(33)},Red,40,60,30,1", "code"),
    ("R,Re\td,40,60,30,1", "name"),
    ("R,Red,100.1,60,30,1", "L"),
    ("R,Red,40,NaN,30,1", "a"),
    ("R,Red,40,60,-201,1", "b"),
    ("R,Red,40,60,30,-1", "spools"),
  )
  _ = parse("{header}W,White,96,0,1,1\n{row}\n") catch csv.RecordError(e) {
    expect e.column == column and e.line == 3
    return
  }

  panic("the chart was accepted")
}

test "a chart needs threads, each with a code of its own" {
  expect parse(header) fails Error.no_threads
  expect parse("{header}R,Red,40,60,30,1\nR,Rose,60,40,10,1\n") fails Error.repeated_code("R")
  expect parse(header + "R,Red,40,60,30,1\n".repeat(max_threads + 1)) fails Error.too_many_threads
}
