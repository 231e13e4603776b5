import ./samples { hour_of, layout }

fn storm() -> Play { Play { announcement: "storm", dialect: "north" } }

fn patched(items: Str, offset: Size, seconds: u32) -> Text {
  layout(hour_of("10:00", items).with_play(storm(), offset, seconds) else return "refused")
}

test patched {
  "news 300, filler 100, show 50", 300, 40 => "news 300, storm/north 40, filler 60, show 50"
  "filler 40, news 300", 0, 40             => "storm/north 40, news 300"
  "filler 100", 30, 40                     => "filler 30, storm/north 40, filler 30"
  "filler 20, filler 10, filler 20", 5, 40 => "filler 5, storm/north 40, filler 5"
  "filler 39, news 300", 0, 40             => "refused"
  "filler 20, cue 0, filler 20", 0, 40     => "refused"
  "flight/north 40", 0, 40                 => "refused"
  "filler 39", 0, 40                       => "refused"
  "filler 39", 50, 40                      => "refused"
}

test "filler that's cut in two doesn't repeat its id" {
  hour = hour_of("10:00", "filler 100").with_play(storm(), 30, 40) else panic("it fits")
  expect hour.items.filter_map(item => item.id) == ["10:00#0"]
}

test "filler that's cut keeps its id and the server's fields" {
  song = json.decode<Item>(`{"id":"f1","kind":"filler","seconds":100,"track":7}`)
  whole = Hour { ..hour_of("10:00", "filler 100"), items: [song] }
  hour = whole.with_play(storm(), each(0, 30, 60), 40) else panic("it fits")
  expect hour.items.filter_map(item => item.id) == ["f1"]
  expect hour.items.all(item => item.is_filler() == json.encode(item).contains(`"track":7`))
}

test "only a play can be turned into filler" {
  hour = hour_of("10:00", "news 300, storm/north 40, storm/south 45")
  ids: List<Text> = ["10:00#0", "10:00#1"]
  expect layout(hour.without_plays(Set.of(ids))) == "news 300, filler 40, storm/south 45"
}

test "an item keeps the fields that only the server understands" {
  text = `{"id":"n1","kind":"news","seconds":300,"studio":{"room":2}}`
  expect json.encode(json.decode<Item>(text)) == text
}

test "a play keeps the fields that only the server understands" {
  text = `{"kind":"announcement","seconds":40,"play":{"announcement":"bingo","dialect":"north","take":2}}`
  expect json.encode(json.decode<Item>(text)) == text
}

expect json.try_decode<Item>(`{"id":"a","kind":"announcement","seconds":30}`) is none
expect json.try_decode<Item>(`{"id":"a","kind":"filler","seconds":-1}`) is none
