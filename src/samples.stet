// The weekly samples of a farmer's pond.
import calls { Seen }
import server/backend { Now, ServerZone, User }
import ../share/crop { Sample }
import ./calendar
import ./ponds
import ./state { Pond, State }

// A sample may be entered late, so it goes in by its day.
export mutation add(
  user: User,
  edit db: State,
  now: Now,
  zone: ServerZone,
  pond_id: Text,
  sample: Sample,
) {
  claim db.differs_only_in_ponds(old db)

  pond = ponds.growing(db, user, pond_id)
  calendar.check_recent(sample.day, calendar.today(now, zone), "day")
  if pond.samples.any(it => it.day == sample.day) {
    fail calls.invalid("That day has a sample. To change it, remove it first.", field: "day")
  }

  samples = (pond.samples + [sample]).sorted_by(it => it.day)
  ponds.save(edit db, user, pond_id, Pond { ..pond, samples })
}

export mutation remove(user: User, edit db: State, pond_id: Text, seen: Seen<Sample>) {
  claim db.differs_only_in_ponds(old db)

  pond = ponds.growing(db, user, pond_id)
  saved = pond.samples.first_where(it => it.day == seen.value.day) else return
  seen.check_unchanged(saved)
  samples = pond.samples.filter(it => it.day != saved.day)
  ponds.save(edit db, user, pond_id, Pond { ..pond, samples })
}
