import server/private_rows { Private }
import ../../share/crop { CropNumber }
import ../request { Request, Status }
import ../state { EarlierCrop }
import ../testing/rule_breaking {
  broken_from, broken_rule, expire, first_crop, first_ends, last_ends, monday_morning, north,
  opened, pond_of, pond_with, request_of, sample_state, stocked,
}
import ../testing/values { facts_with }

// The rule that's broken if Ann's pond goes from one of these to the other.
fn broken_by_saving(was: Pond, now: Pond) -> Text? {
  var before = sample_state(:declined)
  before.ponds.put(north, Private("ann", was))
  broken_from(before, "ann", monday_morning, db => db.ponds.put(north, Private("ann", now)))
}

// Ann's pond once its second crop has been undone.
fn undone() -> Pond { Pond { ..pond_with(1, 2), last_undone: 2 } }

// ## Roles

test "only its farmer changes a pond" {
  rule = "only its farmer changes a pond"
  other = each("bo", "bea")
  expect broken_rule("ann", db => db.ponds.put(north, pond_of("ann", "Renamed"))) is none
  expect broken_rule(other, db => db.ponds.put(north, pond_of("ann", "Renamed"))) == rule
  expect broken_rule(other, db => db.ponds.put(north, pond_of(other))) == rule
  expect broken_rule(other, db => db.ponds.remove(north)) == rule
  expect broken_rule("ann", db => db.ponds.put(north, pond_of(other))) == rule
}

// ## One sale

test "a new crop has the next number and no samples" {
  rule = "a new crop has the next number and no samples"
  expect broken_rule("ann", :awaiting, db => db.ponds.put(north, stocked(2, 0))) is none
  untrue = each(stocked(2, 1), stocked(2, 2), stocked(0, 0), stocked(3, 0))
  expect broken_rule("ann", :awaiting, db => db.ponds.put(north, untrue)) == rule

  // Nor can the samples go by way of a new pond.
  expect broken_rule("ann", db => db.ponds.put(("ann", "south"), stocked(1, 0))) is none
  expect broken_rule("ann", db => db.ponds.put(("ann", "south"), stocked(1, 2))) == rule
}

test "an undone crop's number isn't used again, or forgotten" {
  expect broken_by_saving(undone(), Pond { ..pond_with(3, 0), last_undone: 2 }) is none
  (was, now) = each(
    (undone(), pond_with(2, 0)),
    (undone(), Pond { ..pond_with(2, 0), earlier: none, last_undone: 2 }),
    (undone(), pond_with(1, 2)),
    (pond_with(2, 0), pond_with(1, 2)),
  )
  expect broken_by_saving(was, now) == "a new crop has the next number and no samples"
}

// The rule that's broken if Ann restocks her pond, or removes it.
fn broken_by_emptying(
  status: Status,
  at: Moment,
  is_removed: Bool,
  saves_expiry: Bool = false,
) -> Text? {
  broken_rule("ann", status, at, db => {
    if saves_expiry { expire(edit db) }
    if is_removed { db.ponds.remove(north) } else { db.ponds.put(north, stocked(2, 0)) }
  })
}

test "a crop stays in its pond while it's expected" {
  (rule, is_removed) = ("a crop stays in its pond while it's expected", each(false, true))
  expect broken_by_emptying(:waiting, first_ends - 1s, is_removed) == rule
  expect broken_by_emptying(:confirmed, last_ends, is_removed) == rule
  expect broken_by_emptying(:waiting, first_ends, is_removed, saves_expiry: true) is none
  closed: Status = each(:declined, :withdrawn, :canceled, :awaiting, :disputed, :accepted)
  expect broken_by_emptying(closed, monday_morning, is_removed) is none
}

test "a crop that has gone leaves no request that could wait again" {
  expect broken_by_emptying(:waiting, last_ends, each(false, true))
    == "a crop that has gone leaves no request open"
}

test "a crop that has a weight isn't edited" {
  expect broken_rule("ann", :confirmed, db => db.ponds.put(north, stocked(1, 1))) is none
  expect broken_rule(
    "ann",
    each(:awaiting, :disputed, :accepted),
    db => db.ponds.put(north, stocked(1, 1)),
  ) == "a crop that has a weight isn't edited"
}

test "an undo never takes away a crop that's waiting, confirmed or weighed" {
  (status, crop) = (each(Status.all), each(CropNumber(1), 2))
  var before = sample_state(status)
  before.ponds.put(north, stocked(2, 2))
  before.requests.put("first", Private("ann", Request {
    ..opened(request_of("ann", status)),
    crop,
  }))

  broken =
    broken_from(before, "ann", monday_morning, db => db.ponds.put(north, Private("ann", undone())))
  match (crop, status) {
    (2, :waiting | :confirmed) => expect broken == "a crop stays in its pond while it's expected"
    (2, :awaiting | :disputed | :accepted) =>
      expect broken == "a crop that has a weight isn't undone"
    else => expect broken is none
  }
}

// ## Undo

test "the crop before a new one is kept as it was" {
  // She starts the second crop, or takes its first sample.
  (was, now) = each((pond_with(1, 2), pond_with(2, 0)), (pond_with(2, 0), pond_with(2, 1)))
  expect broken_by_saving(was, now) is none
  earlier = each(
    none,
    some(EarlierCrop { ..first_crop(), crop: 0 }),
    some(EarlierCrop { ..first_crop(), samples: first_crop().samples[..1] }),
    some(EarlierCrop { ..first_crop(), estimates: facts_with(daily_feed: 99).estimates }),
  )
  expect broken_by_saving(was, Pond { ..now, earlier })
    == "the crop before a new one is kept as it was"
}

test "a new pond has no earlier crop" {
  south = Pond { ..pond_with(1, 0), earlier: EarlierCrop { ..first_crop(), crop: 0 } }
  expect broken_rule("ann", db => db.ponds.put(("ann", "south"), Private("ann", south)))
    == "the crop before a new one is kept as it was"
}

test "an undo brings back just what was kept" {
  was = Pond { ..pond_with(2, 1), estimates: facts_with(3, 40).estimates }
  expect broken_by_saving(was, undone()) is none
  untrue = each(
    Pond { ..undone(), samples: was.samples },
    Pond { ..undone(), estimates: was.estimates },
    Pond { ..undone(), name: "South" },
  )
  expect broken_by_saving(was, untrue) == "an undo brings back just what was kept"
}

test "an undo leaves no second step back" {
  was = Pond { ..pond_with(3, 0), earlier: EarlierCrop { ..first_crop(), crop: 2 } }
  now = Pond { ..pond_with(2, 2), earlier: none, last_undone: 3 }
  expect broken_by_saving(was, now) is none
  expect broken_by_saving(now, Pond { ..pond_with(1, 2), last_undone: each(2, 3) })
    == "a new crop has the next number and no samples"
}
