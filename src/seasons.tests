// Runs one pond through any order of events, beside a plain model that's written from NOTES.md.
// This checks what the claims leave out: that the lists and this week's totals miss nothing, and
// when a pond can be restocked or have that undone.
import calls { Seen }
import extra/data_table { Query }
import server/scenarios { kill, start, wait }
import ../share/grades { three_grades }
import ../share/units { Money }
import ../share/statement { Statement }
import ./deals
import ./harvests { Harvest, Standing }
import ./intake
import ./main { play }
import ./ponds
import ./prices
import ./request { Status }
import ./testing/farms { Cast, add_sample, asking, cast, own_pond, post_prices }
import ./testing/races { winners }
import ./testing/values { details_for, sample }

with scenarios

type Event =
  | ask_for_this_week
  | ask_for_next_week
  | withdraw
  | confirm
  | decline
  | weigh
  | deny_delivery
  | dispute
  | accept
  | farm_calls_off
  | buyer_calls_off
  | restock
  | undo
  | new_prices
  | week_passes
  | restart

// Four weeks is as long as a sample lasts.
type Season = List<Event> where it.size <= 14 and it.count(event => event is :week_passes) <= 3

// `asked` has every request, oldest first. Weeks count from the start of the scene. Each weighing
// has 1,880 kg, and moves one more from Medium to Large for each event before it.
data Model {
  week: Int = 0,
  crop: Int = 1,
  crops_started: Int = 1,
  replaced: Replaced? = none,
  asked: List<Asked> = [],
}

data Replaced { crop: Int, week: Int }
data Asked { crop: Int, week: Int, status: Status, has_price: Bool = false, cents: Int? = none }

// Returns whether the event is allowed.
fn Model.apply(edit self, event: Event, step: Size) -> Bool {
  current = @asked.filter(it => it.crop == @crop).map(it => it.status)
  is_expected = current.has(:waiting) or current.has(:confirmed)
  is_weighed = current.any(it => it is :awaiting | :disputed | :accepted)
  match event {
    :ask_for_this_week | :ask_for_next_week => {
      if is_expected or is_weighed { return false }
      week = if event is :ask_for_this_week { @week } else { @week + 1 }
      @asked.push(Asked { crop: @crop, week, status: :waiting })
    }
    :restock => {
      if is_expected { return false }
      @replaced = Replaced { crop: @crop, week: @week }
      @crops_started += 1
      @crop = @crops_started
    }
    :undo => {
      earlier = @replaced else return false
      if is_expected or is_weighed or @week > earlier.week + 2 { return false }
      @crop = earlier.crop
      @replaced = none
    }
    :week_passes => {
      @week += 1
      week = @week
      for edit it in @asked {
        if it.status is :waiting and it.week < week { it.status = :expired }
      }
    }
    :new_prices | :restart => {}
    else => {
      last = @asked.last() else return false
      if event is :deny_delivery and last.crop != @crop { return false }
      status = status_after(event, last.status, weeks_until: last.week - @week) else return false
      @asked[@asked.size - 1] = Asked {
        ..last,
        status,
        has_price: last.has_price or event is :confirm,
        cents: match event {
          :weigh => some(50 * 400 + (1_100 - step) * 520 + (700 + step) * 640)
          :deny_delivery => none
          else => last.cents
        },
      }
    }
  }

  true
}

fn status_after(event: Event, status: Status, weeks_until: Int) -> Status? {
  match (event, status) {
    (:withdraw, :waiting) => :withdrawn
    (:confirm, :waiting) => :confirmed
    (:decline, :waiting) => :declined
    (:weigh, :confirmed | :awaiting | :disputed) if weeks_until <= 0 => :awaiting
    (:deny_delivery, :awaiting | :disputed) => :confirmed
    (:dispute, :awaiting) => :disputed
    (:accept, :awaiting | :disputed) => :accepted
    (:farm_calls_off, :confirmed) => :canceled
    (:buyer_calls_off, :confirmed) if weeks_until < 0 => :canceled
    else => none
  }
}

// What's on both of the farm's shelves, oldest first.
fn listed(scene: Cast) -> List<Harvest> {
  harvests = scene.farmer.send(Server.harvests.list(:open, Query {})).rows
    + scene.farmer.send(Server.harvests.list(:closed, Query {})).rows
  harvests.sorted_by(it => it.standing.id[..])
}

fn standings(scene: Cast) -> List<Standing> { listed(scene).map(it => it.standing) }

// Returns whether the server accepted the event.
fn perform(scene: Cast, event: Event, step: Size) -> Bool {
  Cast { buyer, farmer: ann, pond_id } = scene
  match event {
    :ask_for_this_week | :ask_for_next_week => {
      if ann.send(Server.ponds.one(pond_id)).outlook is :harvested { return false }
      return ann.post_call(asking(ann, pond_id, if event is :ask_for_this_week { 0 } else { 1 }))
          .status()
        == 200
    }
    :restock => {
      restocking = Server.ponds.restock(Seen.of(own_pond(ann, pond_id)), details_for("North"))
      if ann.post_call(restocking).status() != 200 { return false }
      for it in [sample(-6, 15.5), sample(1, 17)] { add_sample(ann, pond_id, it) }
    }
    :undo =>
      return scene.report().undo is not none and ann.post_call(scene.undoing()).status() == 200
    :new_prices => post_prices(buyer, three_grades(medium: 4.5, large: Money.units(700 + step)))
    :week_passes => wait(168h)
    :restart => {
      kill()
      start([])
    }
    else => return decide(scene, event, step, Seen.of(standings(scene).last() else return false))
  }

  true
}

fn decide(scene: Cast, event: Event, step: Size, seen: Seen<Standing>) -> Bool {
  landed = Statement { graded: [50, 1_100 - step, 700 + step], rejected: 30, reason: "Soft shell" }
  reply = match event {
    :withdraw => scene.farmer.post_call(Server.deals.withdraw(seen))
    :confirm => {
      posted = scene.buyer.send(Server.prices.current()) else panic("there's a list")
      scene.buyer.post_call(Server.deals.confirm(seen, posted.number, [4, 5.2, 6.4], ""))
    }
    :decline => scene.buyer.post_call(Server.deals.decline(seen, "Full"))
    :weigh => scene.buyer.post_call(Server.deals.weigh(seen, landed))
    :deny_delivery => scene.farmer.post_call(Server.deals.deny_delivery(seen, "No truck"))
    :dispute => scene.farmer.post_call(Server.deals.dispute(seen, "Too light"))
    :accept => scene.farmer.post_call(Server.deals.accept(seen))
    :farm_calls_off => scene.farmer.post_call(Server.deals.call_off(seen, "Molting"))
    else => scene.buyer.post_call(Server.deals.call_off(seen, "Nothing came"))
  }

  expect reply.status() is 200 | 403
  reply.status() == 200
}

fn has_the_prices(standing: Standing) -> Bool {
  standing.confirmed is some(ladder) and ladder.grades.map(it => it.price) == [4, 5.2, 6.4]
}

fn check_deliveries(scene: Cast, model: Model) {
  totals =
    listed(scene).map(it => if it.standing.statement is none { none } else { it.total?.units })
  expect totals == model.asked.map(it => it.cents)
  this_week = model.asked.filter(it => it.week == model.week).filter_map(it => it.cents)
  shown = scene.buyer.send(Server.intake.by_week())[0]
  expect shown.delivered == 1_880 * this_week.size
    and shown.delivered_total.units == this_week.sum()
}

fn check_season(events: [Event]) {
  play(() => {
    scene = cast()
    var model = Model {}
    for step, event in events {
      expect perform(scene, event, step) == model.apply(event, step)
      shown = standings(scene)
      expect shown.map(it => it.status) == model.asked.map(it => it.status)
      expect shown.map(it => has_the_prices(it)) == model.asked.map(it => it.has_price)
      expect scene.buyer.send(Server.harvests.list(:open, Query {})).total
        == model.asked.count(it => it.status is :waiting | :confirmed | :awaiting | :disputed)
      expect scene.buyer.send(Server.harvests.list(:closed, Query {})).total
        == model.asked.count(it => it.status is not :waiting | :confirmed | :awaiting | :disputed)
      expect scene.buyer.send(Server.harvests.waiting_count())
        == model.asked.count(it => it.status is :waiting)
      expect scene.report().harvest?.standing.id
        == model.asked.find_last_where(it => it.crop == model.crop).map(i => copy shown[i].id)
      check_deliveries(scene, model)
    }
  })
}

test "the server agrees with a plain model of a pond's season" (events: Season) {
  set_time_limit(5m)
  check_season(events)
}

// A generated season seldom gets as far as a sale.
test "the server agrees with the model, whatever follows a confirmed price" (events: Season) {
  set_time_limit(5m)
  check_season([Event.ask_for_next_week, :confirm] + events)
}

test "the server agrees with the model, whatever follows a weight" (events: Season) {
  set_time_limit(5m)
  check_season([Event.ask_for_this_week, :confirm, :weigh] + events)
}

test "the server agrees with the model, whatever follows an undo" (events: Season) {
  set_time_limit(5m)
  check_season([Event.restock, :ask_for_this_week, :confirm, :farm_calls_off, :undo] + events)
}

test "the server agrees with the model, whatever follows a new crop's weight" (events: Season) {
  set_time_limit(5m)
  check_season([Event.restock, :ask_for_this_week, :confirm, :weigh, :undo] + events)
}

test "the server agrees with the model over crops that are undone" {
  check_season([
    :undo, :ask_for_this_week, :confirm, :weigh, :restock, :deny_delivery, :undo, :deny_delivery,
    :farm_calls_off, :restock, :ask_for_this_week, :undo, :week_passes, :week_passes, :restart,
    :undo, :undo, :restock, :ask_for_this_week, :confirm, :undo, :weigh, :undo, :deny_delivery,
    :restock, :deny_delivery, :ask_for_next_week,
  ])
  check_season([:restock, :week_passes, :week_passes, :week_passes, :undo])

  // The 14 days keep running while an undo is refused.
  check_season([
    :restock, :ask_for_this_week, :confirm, :weigh, :week_passes, :week_passes, :undo, :week_passes,
    :deny_delivery, :farm_calls_off, :undo,
  ])
}

test "the server agrees with the model over three crops" {
  check_season([
    :ask_for_this_week, :restock, :week_passes, :confirm, :restock, :ask_for_next_week, :confirm,
    :weigh, :new_prices, :week_passes, :buyer_calls_off, :restart, :weigh, :ask_for_this_week,
    :restock, :weigh, :ask_for_this_week, :confirm, :week_passes, :buyer_calls_off, :restock,
  ])
}

test "a request and a new crop at once never leave the buyer expecting a crop that has gone" {
  play(() => {
    scene = cast()
    Cast { farmer: ann, pond_id, .. } = scene
    asked = asking(ann, pond_id, 1)
    restocking = Server.ponds.restock(Seen.of(own_pond(ann, pond_id)), details_for("North"))
    simulate(only: [], () => {
      won = winners([ann.new_call(asked), ann.new_call(restocking)])
      expect won == [standings(scene).size == 1, own_pond(ann, pond_id).samples.is_empty()]
      expect won[0] != won[1]
    })
  })
}
