const igloolik = `{"name": "Igloolik", "dialects": ["north", "ᐊᐃᕕᓕᒃ"]}`

const storm = """
  \{"id": "storm", "kind": "weather", "community": "Igloolik", "plays": 3,
   "expires": "2027-03-01T13:00:00-05:00",
   "recordings": [\{"dialect": "south", "seconds": 45}, \{"dialect": "ᐊᐃᕕᓕᒃ", "seconds": 40}]}
  """

fn parsed(communities: Str, announcements: Str) -> List<Announcement> {
  parse("\{\"communities\": [{communities}], \"announcements\": [{announcements}]}")
}

test "only the recordings in the community's dialects are usable" {
  [announcement] = parsed(igloolik, storm) else panic("there's one")
  expect announcement.usable_recordings() == [Recording { dialect: "ᐊᐃᕕᓕᒃ", seconds: 40 }]
  expect announcement.plays == 3
  expect "{announcement.expires}" == "2027-03-01T18:00:00.000Z"
}

test "a file that could be read two ways is refused" {
  expect parsed("{igloolik}, {igloolik}", storm) fails :repeated_community("Igloolik")
  expect parsed(igloolik, "{storm}, {storm}") fails :repeated_id("storm")
  expect parsed(igloolik, storm.replace("ᐊᐃᕕᓕᒃ", "south")) fails :repeated_dialect("storm", "south")
  expect parsed("", storm) fails :unknown_community("storm", "Igloolik")
}

test "a wrong value or a misspelled field is refused" {
  (right, wrong) = each(
    (`"plays": 3`, `"plays": -1`),
    (`"plays": 3`, `"plays": 3, "playz": 4`),
    (`"plays": 3`, `"plays": 3, "urgent": "yes"`),
    (`"plays": 3`, `"plays": 3, "urgent": "true"`),
    (`"plays": 3`, `"plays": 3, "urgent": 1`),
    (`"plays": 3`, `"plays": 3, "urgent": 0`),
    (`"plays": 3`, `"plays": 3, "urgent": null`),
    ("45", "0"),
    ("45", "3601"),
    ("weather", "sport"),
    ("storm", " "),
    ("-05:00", ""),
  )
  expect parsed(igloolik, storm.replace(right, wrong)) fails json.Error { .. }
}

test "an announcement of any kind is urgent only if it says so" {
  (field, is_urgent) = each((`, "urgent": true`, true), (`, "urgent": false`, false), ("", false))
  entry = storm.replace(`"weather"`, "\"{each(Kind.all).name}\"{field}")
  expect parsed(igloolik, entry)[0].urgent == is_urgent
}

test "each announcement gets its own community's dialects" {
  arviat = `{"name": "Arviat", "dialects": ["south"]}`
  flight = storm.replace("storm", "flight").replace("Igloolik", "Arviat")
  announcements = parsed(each("{igloolik}, {arviat}", "{arviat}, {igloolik}"), "{storm}, {flight}")
  usable = announcements.flat_map(announcement => announcement.usable_recordings())
  expect usable.map(recording => recording.seconds) == [40, 45]
}

expect parsed(igloolik, storm.replace("45", "1")) succeeds
expect parsed(igloolik, storm.replace("45", "3600")) succeeds
