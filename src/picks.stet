// Picks the plays that come out ahead of any booking. Those are the unwanted ones, and the urgent
// ones that come out for opening plays, to air sooner or in a swap.
import ./gaps
import ./hours { Version }
import ./openings { Openings }
import ./precedence { Precedence }
import ./requests { Announcement, Recording }
import ./room
import ./stations { Slot, Station }
import ./swaps
import ./withdrawals { Withdrawal }

// `precedence` is as it will be once the plays are out.
pub data Picks { plays: List<Withdrawal>, precedence: Precedence }

// If the plays that air sooner would leave a corrected recording with no place, it goes ahead of
// the turns, and they're picked afresh.
pub fn choose(
  announcements: [Announcement],
  station: Station,
  take precedence: Precedence,
) -> Picks {
  claim if result.plays.is_empty() { withdrawals.are_all_suitable(announcements, station) }

  unwanted = withdrawals.unwanted(announcements, station)
  cleared = withdrawals.after(station, unwanted)
  bare = room.without(cleared, room.movable(announcements, cleared))
  for version, start in corrected_places(announcements, bare, unwanted) {
    precedence.corrected[version] = start
  }

  loop {
    var draft = Draft { bare, precedence }
    draft.complete(announcements)
    more_ahead = draft.corrected_to_go_ahead(announcements)
    if more_ahead.is_empty() {
      return Picks { plays: unwanted + draft.taken, precedence: draft.precedence }
    }

    precedence.ahead.append(more_ahead)
  }
}

// Returns the recording that's to replace an urgent play of the wrong length, and when it's due.
fn correction(announcements: [Announcement], withdrawal: Withdrawal) -> (Recording, Moment)? {
  if withdrawal.reason != :wrong_length { return none }
  wanted = try announcements.first_where(other => other.id == withdrawal.slot.play.announcement)
  if not wanted.urgent or wanted.plays == 0 { return none }
  (try wanted.recording_in(withdrawal.slot.play.dialect), wanted.expires)
}

// Returns a place for each dialect that's left with no play, and whose corrected recording fits
// where one of its `unwanted` plays was. No two of the places overlap. They start at the same
// second if they can, and the latest go first, so that a longer one can't take its neighbor's.
fn corrected_places(
  announcements: [Announcement],
  bare: Station,
  unwanted: [Withdrawal],
) -> Map<Version, Moment> {
  with_play = bare.versions_with_play()
  in_order = unwanted.sorted_by(withdrawal => withdrawal.slot.start)

  var free = gaps.find(bare), places = Map<Version, Moment>()
  for may_start_earlier in [false, true] {
    for withdrawal in reverse in_order {
      slot = withdrawal.slot
      if with_play.has(slot.play.version()) or places.has(slot.play.version()) { continue }

      (recording, expires) = correction(announcements, withdrawal) else continue
      index = free.find_where(gap => gap.overlaps(slot)) else continue
      gap = free[index]
      from = if may_start_earlier { gap.from } else { (slot.start - gap.hour_start).seconds() }
      if not gap.can_take(from, recording.seconds, expires) { continue }

      places[slot.play.version()] = gap.time_at(from)
      gaps.use_up(edit free, index, from, recording.seconds)
    }
  }

  places
}

// `bare` has filler in place of the `taken` plays, and of every play that may give way.
type Draft { bare: Station, precedence: Precedence, taken: List<Withdrawal> = [] }

fn Draft.take_out(edit self, plays: [Withdrawal]) {
  for change in withdrawals.changes(@bare, plays) { @bare.apply(change) }
  @precedence.promise(plays)
  @taken.extend(plays)
}

// Takes out the plays whose dialect can open sooner, and returns the opening plays that are then
// due. The turns start again after each such dialect, since the places and the plays that it frees
// may be of use in an earlier turn.
fn Draft.bring_forward(edit self, announcements: [Announcement]) -> Openings {
  loop {
    planned = openings.plan(announcements, @bare, @precedence)
    late = planned.too_late else return planned
    in_dialect = @bare.scheduled().filter(slot => slot.play.version() == late)
    @take_out(in_dialect.map(slot => Withdrawal { slot, reason: :can_air_sooner }))
  }
}

// Returns the spare repeats that are worth trying: the earliest, if there's a place already, and
// the earliest that leaves one.
fn worth_trying(spares: [Slot], bare: Station, seconds: Int, expires: Moment) -> List<Slot> {
  var chosen = List<Slot>()
  if gaps.earliest(gaps.find(bare), seconds, expires) is not none { chosen.push(spares[0]) }

  left = spares.map(spare => gaps.around(bare, spare))
  if gaps.earliest(left, seconds, expires) is some(index) { chosen.push_unique(spares[index]) }
  chosen
}

// Takes out a spare repeat for the first of this announcement's left-out dialects that then opens,
// at no other's expense. Returns the dialects that are to open, which were `booked` before.
fn Draft.swap(
  edit self,
  announcements: [Announcement],
  wanted: Announcement,
  booked: Set<Version>,
) -> Set<Version>? {
  [imbalance] = swaps.imbalances([wanted], @bare) else return none
  for recording in imbalance.left_out {
    version = wanted.version(recording.dialect)
    if booked.has(version) { continue }

    spares = worth_trying(imbalance.spares, @bare, recording.seconds, wanted.expires)
    for slot in spares {
      var trial = copy self
      trial.take_out([Withdrawal { slot, reason: :swapped(recording.dialect) }])
      then_booked = trial.bring_forward(announcements).booked()
      if then_booked.has(version) and then_booked.has_all(booked) {
        self = trial
        return then_booked
      }
    }

    // It tries again once the other opening plays are saved, and the later dialects wait behind it.
    if not spares.is_empty() { return none }
  }

  none
}

// Takes out the urgent plays that come out for opening plays: first those whose dialect can air
// sooner, and then spare repeats, for which the announcements take turns too.
fn Draft.complete(edit self, announcements: [Announcement]) {
  var booked = @bring_forward(announcements).booked()

  // A swap could move the opening plays that are due, so it waits until they're saved.
  if @precedence.due.any(version => booked.has(version)) { return }

  urgent = announcements.filter(announcement => announcement.urgent).sorted_by(openings.priority)
  loop {
    already_out = @taken.size
    for imbalance in swaps.imbalances(urgent, @bare) {
      booked = @swap(announcements, imbalance.announcement, booked) else continue
    }

    if @taken.size == already_out { return }
  }
}

// Returns the corrected dialects that the turns would leave with no place, if any play is to air
// sooner.
fn Draft.corrected_to_go_ahead(self, announcements: [Announcement]) -> List<Version> {
  if not @taken.any(withdrawal => withdrawal.reason is :can_air_sooner) { return [] }
  openings.plan(announcements, @bare, @precedence).ahead
    .filter(version => @precedence.corrected.has(version) and not @precedence.ahead.has(version))
}
