const shop_file = """
  code,name,L,a,b,spools
  K,Black,0,0,0,1
  G50,Gray,50,0,0,1
  G51,Smoke,51.5,0,0,1
  G55,Ash,55,0,0,1
  G70,Silver,70,0,0,1
  W,White,100,0,0,1
  R,Red,53.24,80.09,67.2,0
  D,Dark red,40,65,50,1
  """

// #777777 is almost exactly G50.
fn reply(request: Str) -> Reply { reply_to(chart.parse(shop_file), request) }

fn matched(request: Str) -> Matched {
  :matched(set) = reply(request) else panic("{request} wasn't matched")
  set
}

fn codes(request: Str) -> List<Text> { matched(request).matches.map(found => Text(found.thread)) }

test "a reply has the request's id, each color's thread and the spools" {
  request = `{"id":"7","loaded":["W"],"colors":[{"name":"ink","color":"#000"},`
    + `{"name":"paper","color":"white"},{"name":"line","color":"#000000"}]}`
  expect json.encode(reply(request))
    == `{"status":"matched","id":"7","matches":[`
      + `{"color":"ink","thread":"K","difference":0.00},`
      + `{"color":"paper","thread":"W","difference":0.00},`
      + `{"color":"line","thread":"K","difference":0.00}],`
      + `"threads":[{"code":"K","name":"Black","loaded":false},`
      + `{"code":"W","name":"White","loaded":true}],"poor":[]}`
}

test "a pinned color keeps its thread, however poor the match" {
  expect codes(`{"colors":[{"name":"a","color":"#000","pin":"W"}]}`) == ["W"]
}

test "a thread that's out of stock is only used if it's loaded" {
  expect codes(`{"colors":[{"name":"a","color":"#f00"}]}`) == ["D"]
  expect codes(`{"loaded":["R"],"colors":[{"name":"a","color":"#f00"}]}`) == ["R"]
  expect codes(`{"loaded":["R"],"colors":[{"name":"a","color":"#000","pin":"R"}]}`) == ["R"]
}

test "matches over the tolerance are flagged, poorest first" {
  colors = `"colors":[{"name":"red","color":"#f00"},{"name":"gray","color":"#777"},`
    + `{"name":"ink","color":"#000","pin":"W"}]`
  expect matched("\{{colors}}").poor == ["ink", "red"]
  expect matched("\{\"tolerance\":99.99,{colors}}").poor == ["ink"]
  expect matched("\{\"tolerance\":100,{colors}}").poor == []
}

test "a request that makes no sense is refused, with its id and the reason" {
  (members, reason) = each(
    (`"colors":[]`, "colors"),
    (`"colors":[{"name":"a","color":"#12345"}]`, "colors[0].color"),
    (`"colors":[{"name":"a","color":"#00000080"}]`, "can't be transparent"),
    (`"colors":[{"name":"","color":"red"}]`, "must be 1 to 64 bytes"),
    (`"colors":[{"name":"a","color":"red","pinned":"W"}]`, "Did you mean pin?"),
    (`"colors":[{"name":"a","color":"red"}],"tolerance":-1`, "tolerance"),
    (`"colors":[{"name":"a","color":"red"},{"name":"a","color":"tan"}]`, "two colors are named a"),
    (`"colors":[{"name":"a","color":"red","pin":"X"}]`, "thread X isn't in the chart"),
    (`"colors":[{"name":"a","color":"red"}],"loaded":["X"]`, "thread X isn't in the chart"),
    (`"colors":[{"name":"a","color":"red","pin":"R"}]`, "neither in stock nor loaded"),
  )
  :invalid(refusal) = reply("\{\"id\":\"7\",{members}}") else panic("it was accepted")
  expect refusal.id == "7" and refusal.message.contains(reason)
}

test "a refusal stays short, however long the request" {
  :invalid(refusal) =
    reply(`{"` + "é".repeat(30_000) + `":{"a":1,"a":2}}`) else panic("it was accepted")
  expect refusal.id is none and refusal.message.size <= 300
}
