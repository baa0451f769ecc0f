import json
import ./chart
import ./messages { Request }

// Ink is nearest to the twins, then Coal, and then Gray. Only Gray shows on the dark fabric.
const shop_file = """
  code,name,L,a,b,spools
  K1,Black,0,0,0,1
  K2,Black too,0,0,0,1
  C,Coal,10,0,0,1
  G,Gray,50,0,0,1
  """

const order = `{"needles":9,"colors":[{"name":"ink","color":"black"}],"fabrics":[`
  + `{"name":"white","color":"white"},{"name":"cream","color":"ivory"},`
  + `{"name":"dark","color":"black"},`
  + `{"name":"pinned","color":"white","pins":[{"color":"ink","thread":"C"}]}]}`

fn shared_out(codes: Str) -> Text {
  shop = chart.parse(shop_file)
  chosen = codes.words().map(code => shop.find(code) else panic("no such thread"))
  colorways = share(Design(shop, json.decode_strict<Request>(order)), chosen)
  colorways.map(threads => Text(shop.threads[threads[0]].code)).join(" ")
}

test "a fabric takes a nearer colorway, unless its cloth or its pins rule that out" {
  expect shared_out("G K1 G C") == "K1 K1 G C"
  expect shared_out("G G G C") == "C C G C"
}

test "fabrics that could swap equally near colorways get the same one" {
  expect shared_out("K2 K1 G C") == "K2 K2 G C"
}
