// What the communities have asked for, as it's written in the announcements file.
import json { Json }
import ./hours { Version }

// When time is short, the kind with the lower rank goes first.
pub table Kind | rank: Int {
  weather      | 1
  travel       | 2
  family       | 3
}

pub type Name = Text where not it.is_blank(), "can't be blank"
pub type RecordingSeconds = Int where 1 <= it <= 3600  // A play can't span two hours.

pub data Recording { dialect: Name, seconds: RecordingSeconds }

data Community { name: Name, dialects: List<Name> }

data Entry {
  id: Name,
  kind: Kind,
  urgent: Bool = false,
  community: Name,
  plays: Size,
  expires: Moment,
  recordings: List<Recording>,
}

data File is Json { communities: List<Community>, announcements: List<Entry> }

pub data Announcement {
  id: Text,
  kind: Kind,
  urgent: Bool,
  community: Text,
  dialects: List<Text>,  // The community requested these.
  plays: Size,           // This is the total for all dialects.
  expires: Moment,
  recordings: List<Recording>,
}

pub type Mistake =
  | repeated_community(Text)
  | repeated_id(Text)
  | repeated_dialect(id: Text, dialect: Text)
  | unknown_community(id: Text, community: Text)

pub Mistake is Shown {
  fn text(self) -> LogLine {
    match self {
      :repeated_community(name) => "the community {name} is listed twice"
      :repeated_id(id) => "two announcements have the id {id}"
      :repeated_dialect(id, dialect) => "{id} has two recordings in {dialect}"
      :unknown_community(id, community) => "{id} is for {community}, which isn't a listed community"
    }
  }
}

pub fn Announcement.version(self, dialect: Str) -> Version {
  Version { announcement: @id, dialect }
}

pub fn Announcement.usable_recordings(self) -> List<Recording> {
  @recordings.filter(recording => @dialects.has(recording.dialect))
}

pub fn Announcement.recording_in(self, dialect: Str) -> Recording? {
  @recordings.first_where(recording => recording.dialect == dialect)
}

// These are the dialects that the file lists for this community.
spec fn are_dialects_of(dialects: [Text], name: Text, communities: [Community]) -> Bool {
  any community in communities {
    community.name == name and dialects == community.dialects.map(dialect => Text(dialect))
  }
}

spec fn is_as_written(announcement: Announcement, entry: Entry, communities: [Community]) -> Bool {
  announcement.id == entry.id
    and announcement.kind == entry.kind
    and announcement.urgent == entry.urgent
    and announcement.community == entry.community
    and announcement.plays == entry.plays
    and announcement.expires == entry.expires
    and announcement.recordings == entry.recordings
    and are_dialects_of(announcement.dialects, entry.community, communities)
}

pub fn parse(contents: [u8]) -> List<Announcement> {
  // Every announcement in the file is returned as it's written, with its own community's dialects.
  claim if succeeds {
    written = json.decode_strict<File>(contents)
    result.size == written.announcements.size and every i, announcement in result {
      is_as_written(announcement, written.announcements[i], written.communities)
    }
  }

  file = json.decode_strict<File>(contents)

  var dialects_of = Map<Text, List<Text>>()
  for community in file.communities {
    invariant every name, listed in dialects_of { are_dialects_of(listed, name, file.communities) }

    if dialects_of.has(community.name) { fail Mistake.repeated_community(community.name) }
    dialects_of[community.name] = community.dialects.map(dialect => Text(dialect))
  }

  var announcements = List<Announcement>(), ids = Set<Text>()
  for index, entry in file.announcements {
    invariant announcements.size == index

    Entry { id, kind, urgent, community, plays, expires, recordings } = entry
    if not ids.add(id) { fail Mistake.repeated_id(id) }

    var recorded = Set<Text>()
    for recording in recordings {
      if not recorded.add(recording.dialect) {
        fail Mistake.repeated_dialect(id, recording.dialect)
      }
    }

    dialects = dialects_of.get(community) else fail Mistake.unknown_community(id, community)
    announcements.push(Announcement {
      id,
      kind,
      urgent,
      community,
      dialects,
      plays,
      expires,
      recordings,
    })
  }

  announcements
}
