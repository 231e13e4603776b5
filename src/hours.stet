// An hour of the schedule, and the two ways to change one: filler becomes a play, or a play becomes
// filler.
import json { Json }

// The server finds the audio by the two names. Here and in an Item, `rest` carries the fields that
// only the server understands, so that a save doesn't lose them.
pub data Play { announcement: Text, dialect: Text, rest: json.Unknown = json.Unknown.empty() }

pub Play is Json

// An announcement in one of its dialects. Two plays of the same version are repeats of each other.
pub data Version { announcement: Text, dialect: Text }

pub fn Play.version(self) -> Version { Version { announcement: @announcement, dialect: @dialect } }

// An item has no id until the server has saved it.
pub data Item { id: Text?, kind: Text, seconds: u32, play: Play?, rest: json.Unknown }
  where (kind == "announcement") == (play is not none), "only an announcement has a play, and must"

pub Item is Json

// The items run back to back from `start`. They needn't add up to 3,600 seconds.
pub data Hour is Json { start: Moment, items: List<Item> }

pub fn filler(seconds: u32) -> Item {
  Item { id: none, kind: "filler", seconds, play: none, rest: json.Unknown.empty() }
}

pub fn announcement(play: Play, seconds: u32) -> Item {
  Item { id: none, kind: "announcement", seconds, play, rest: json.Unknown.empty() }
}

pub fn Item.is_filler(self) -> Bool { @kind == "filler" }

pub fn Hour.seconds(self) -> Int { @items.sum(item => Int(item.seconds)) }

pub fn Hour.time_at(self, offset: Int) -> Moment { @start + 1s * offset }

pub fn Hour.end(self) -> Moment { @time_at(@seconds()) }

// Like all arithmetic on times, this stops at the last Moment that there is.
pub spec fn seconds_after(start: Moment, seconds: Int) -> Moment {
  opaque

  claim result.micros() == min(start.micros() + 1_000_000 * max(seconds, 0), 1 << 59)

  start + 1s * min(max(seconds, 0), Int.max_value())
}

pub spec fn length(items: [Item]) -> Int { items.sum(item => Int(item.seconds)) }

// The news, the shows and whatever else must stay put, each with the second at which it starts.
pub spec fn programs(items: [Item]) -> [(Int, Item)] {
  last = items.last() else return []
  earlier = items[..items.size - 1]
  if last.kind == "filler" or last.kind == "announcement" { return programs(earlier) }
  programs(earlier) + [(length(earlier), last)]
}

// The plays, each with the second at which it starts.
pub spec fn plays(items: [Item]) -> [(Int, Item)] {
  last = items.last() else return []
  earlier = items[..items.size - 1]
  if last.play is none { return plays(earlier) }
  plays(earlier) + [(length(earlier), last)]
}

spec fn inserted(others: [(Int, Item)], offset: Int, item: Item) -> [(Int, Item)] {
  others.filter(other => other.0 <= offset)
    + [(offset, item)]
    + others.filter(other => other.0 > offset)
}

// Returns the hour with a play in place of the music from `offset` on, which may span several
// filler items. Returns none unless all of that stretch is filler.
pub fn Hour.with_play(self, play: Play, offset: Size, seconds: u32) -> Hour? {
  require seconds > 0
  claim if result is some(hour) {
    hour.start == @start and length(hour.items) == length(@items)
  }

  claim if result is some(hour) { identical(programs(hour.items), programs(@items)) }

  // The play lands at `offset`, and the other plays are unchanged at the same second.
  claim if result is some(hour) {
    identical(plays(hour.items), inserted(plays(@items), offset, announcement(play, seconds)))
  }

  play_end = offset + seconds
  var items = List<Item>(), start = 0
  for index, item in @items {
    invariant start == length(@items[..index])
    invariant length(items) == if offset < start < play_end { play_end } else { start }
    invariant identical(programs(items), programs(@items[..index]))
    invariant if start <= offset {
      every other in plays(@items[..index]) { other.0 <= offset }
    }

    invariant if start <= offset {
      identical(plays(items), plays(@items[..index]))
    } else {
      identical(plays(items), inserted(plays(@items[..index]), offset, announcement(play, seconds)))
    }

    end = start + item.seconds
    if end <= offset or start >= play_end {
      items.push(item)
    } else {
      if not item.is_filler() { return none }
      if start < offset { items.push(Item { ..item, seconds: u32(offset - start) }) }
      if start <= offset { items.push(announcement(play, seconds)) }
      if end > play_end {
        // When filler is cut in two, the first part keeps the id.
        id = if start < offset { none } else { item.id }
        items.push(Item { ..item, id, seconds: u32(end - play_end) })
      }
    }

    start = end
  }

  if start < play_end { return none }
  Hour { start: @start, items }
}

spec fn unnamed(all: [(Int, Item)], ids: Set<Text>) -> [(Int, Item)] {
  all.filter(((_, item)) => not (item.id is some(id) and ids.has(id)))
}

// Returns the hour with filler in place of the plays that have these ids.
pub fn Hour.without_plays(self, ids: Set<Text>) -> Hour {
  claim result.start == @start and length(result.items) == length(@items)
  claim identical(programs(result.items), programs(@items))

  // Just the named plays come out, and the others are unchanged at the same second.
  claim identical(plays(result.items), unnamed(plays(@items), ids))

  var items = List<Item>()
  for index, item in @items {
    invariant length(items) == length(@items[..index])
    invariant identical(programs(items), programs(@items[..index]))
    invariant identical(plays(items), unnamed(plays(@items[..index]), ids))

    is_named = item.play is not none and item.id is some(id) and ids.has(id)
    items.push(if is_named { filler(item.seconds) } else { item })
  }

  Hour { start: @start, items }
}
