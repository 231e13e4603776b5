// The entries that these tests begin with, and the file that holds them. A test varies one by its
// fields, as in `Announcement { ..storm, plays: 2 }`.
import json { Json }
import ../requests { Announcement, Kind, Recording }
import ../samples { at, recordings_of }

pub const storm = Announcement {
  id: "storm",
  kind: :weather,
  urgent: false,
  community: "Igloolik",
  dialects: ["NB", "Aivilik"],
  plays: 4,
  expires: at("12:00"),
  recordings: recordings_of("NB 45, Aivilik 45"),
}

pub const urgent_storm = marked_urgent(storm)

// This one goes with the running clock. Nobody requested its recording in west.
pub const afternoon_storm = Announcement {
  ..storm,
  dialects: ["north", "south"],
  plays: 3,
  expires: at("16:00"),
  recordings: recordings_of("west 30, north 40, south 45"),
}

pub const ice = Announcement {
  id: "ice",
  kind: :weather,
  urgent: false,
  community: "Pond",
  dialects: ["NB"],
  plays: 1,
  expires: at("10:00"),
  recordings: recordings_of("NB 40"),
}

pub const flight = Announcement {
  ..ice,
  id: "flight",
  kind: :travel,
  plays: 6,
  expires: at("08:00") + 48h,
  recordings: recordings_of("NB 45"),
}

pub const medevac = Announcement {
  ..ice,
  id: "medevac",
  kind: :travel,
  urgent: true,
  expires: at("08:30"),
  recordings: recordings_of("NB 45"),
}

pub const greeting = Announcement {
  ..ice,
  id: "g1",
  kind: :family,
  expires: at("12:00"),
  recordings: recordings_of("NB 60"),
}

pub fn marked_urgent(announcement: Announcement) -> Announcement {
  Announcement { ..announcement, urgent: true }
}

// The entry as it is before its other recordings arrive.
pub fn only_in_nb(announcement: Announcement) -> Announcement {
  recordings = announcement.recordings.filter(recording => recording.dialect == "NB")
  Announcement { ..announcement, recordings }
}

// These are apart from the types that read the file, so that a slip there can't change both.
data Community { name: Text, dialects: List<Text> }

data Entry {
  id: Text,
  kind: Kind,
  urgent: Bool?,
  community: Text,
  plays: Int,
  expires: Moment,
  recordings: List<Recording>,
}

data File is Json { communities: List<Community> = [], announcements: List<Entry> = [] }

// An ordinary entry is written without `urgent`.
pub fn file_text(announcements: [Announcement]) -> Text {
  var file = File {}
  for announcement in announcements {
    Announcement { id, kind, community, dialects, plays, expires, recordings, .. } = announcement
    urgent: Bool? = if announcement.urgent { true } else { none }
    file.communities.push_unique(Community { name: community, dialects })
    file.announcements.push(Entry { id, kind, urgent, community, plays, expires, recordings })
  }

  json.encode(file)
}
