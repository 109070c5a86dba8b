// What `--as` prints can't depend on what other people hold, see or try.
//
// Nothing calls these functions. Each adds to a viewer's transcript in two ways that differ only in
// what's hidden from the viewer, and is proved to end up with the same transcript both times.
import ./cards { Card }
import ./device { Device }
import ./game { DeviceId, Move }
import ./messages { News }
import ./notices { Refusal, Screen }
import ./round { Round }
import ./transcript { Transcript }

pub fn script_lines_are_hidden(before: Transcript, tick: Int, line: Str) -> ProofOnly<Bool> {
  proved require before.viewer is not none
  claim result

  var after = before
  after.add_script_line(tick, line)
  proof_only(identical(after, before))
}

pub fn others_refusals_are_hidden(
  before: Transcript,
  tick: Int,
  person: DeviceId,
  move: Move,
  why: Refusal,
) -> ProofOnly<Bool> {
  proved require before.viewer is some(viewer) and viewer != person
  claim result

  var after = before
  after.add_refusal(tick, person, move, why)
  proof_only(identical(after, before))
}

// The script may have had the viewer name a card that's in someone else's hand.
pub fn a_refusal_names_no_card(
  before: Transcript,
  tick: Int,
  person: DeviceId,
  card: Card,
  why: Refusal,
) -> ProofOnly<Bool> {
  claim result

  var one = before, other = before
  one.add_refusal(tick, person, :discard(card), why)
  other.add_refusal(tick, person, :discard(none), why)
  proof_only(identical(one, other))
}

pub fn others_screens_are_hidden(
  before: Transcript,
  tick: Int,
  screens: [Screen],
  others: [Screen],
) -> ProofOnly<Bool> {
  proved require before.viewer is some(viewer)
    and identical(screens.get(viewer), others.get(viewer))
  claim result

  var one = before, other = before
  one.add_screens(tick, screens)
  other.add_screens(tick, others)
  proof_only(identical(one, other))
}

// The devices may carry different folded hands, and have different timers.
spec fn is_alike_unsealed(device: Device, other: Device) -> Bool {
  device.id == other.id
    and identical(device.role, other.role)
    and identical(device.news, News { ..other.news, sealed: device.news.sealed })
}

// A summary doesn't depend on other devices, or on the sealed hands that the viewer's own carries.
pub fn others_devices_are_hidden(
  before: Transcript,
  tick: Int,
  round: Round,
  other_round: Round,
  away: Set<DeviceId>,
) -> ProofOnly<Bool> {
  proved require before.viewer is some(viewer)
    and viewer < min(round.devices.size, other_round.devices.size)
    and is_alike_unsealed(round.devices[viewer], other_round.devices[viewer])
  claim result

  var one = before, other = before
  one.add_summary(tick, round, away)
  other.add_summary(tick, other_round, away)
  proof_only(identical(one, other))
}
