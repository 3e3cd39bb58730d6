import calls { Edit, Seen }
import server/access_test { Customer }
import server/scenarios { Reply, TestClient, anonymous }
import server/two_worlds
import ../share/crop { SampleWeight }
import ../share/grades { three_grades }
import ../share/statement { all_medium }
import ./account
import ./deals
import ./main { play }
import ./people
import ./ponds
import ./prices { Sheet }
import ./testing/accounts { id_of, joined, joined_as, signed_in }
import ./testing/farms { Cast, add_sample, asking, cast, own_pond, post_prices }
import ./testing/values { details_for, sample }

// This fails if a user can see or change what's another's, or use what's only for staff. It finds
// each export by itself. What the app is meant to share is listed here.
test "each route keeps users apart" with scenarios {
  set_time_limit(5m)
  access_test.run(play_with_prices, set_up_users, [
    :shared("/_calls/account/join"),
    :shared("/_calls/reset/*"),
    :shared("/_calls/prices/current"),
  ])
}

// Each of these plays a scene twice, changing only a secret, and fails if any route then sends an
// outsider something different.
test "only buyers can tell what a member's email address is" with scenarios {
  set_time_limit(5m)
  two_worlds.run(play, worlds => {
    (admin, (bo, _)) = (signed_in("admin"), joined_as("bo", :farmer))
    _ = worlds.secretly_either(
      owner: admin,
      outsiders: [bo, anonymous()],
      () => admin.post_call(Server.people.invite("Ann", "ann@example.com", :farmer)),
      () => admin.post_call(Server.people.invite("Ann", "amy@example.com", :farmer)),
    )
    try_posting_prices(bo)
  })
}

test "nothing tells the buyer a feed cost, from the request to the delivery" with scenarios {
  set_time_limit(5m)
  two_worlds.run(play, worlds => {
    scene = Cast { ..cast(), buyer: joined_as("bea", :admin).0 }

    change_feed(edit worlds, scene)
    _ = scene.agree_one_price(0)
    post_prices(scene.buyer, three_grades(large: 7))
    scene.buyer.send(Server.deals.weigh(scene.seen(), all_medium(1_600)))
    scene.farmer.send(scene.restocking())
    scene.farmer.send(scene.undoing())

    // two_worlds can't make these calls up by itself.
    _ = scene.buyer.send(Server.account.rename(Edit.of("bea", "Bea")))
    scene.buyer.send(Server.people.invite("Cy", "cy@example.com", :farmer))
    scene.buyer.send(Server.people.withdraw(id_of(scene.buyer, "cy")))
  })
}

// The two costs are so far apart that they make different weeks the best.
fn change_feed(edit worlds: two_worlds.Worlds, scene: Cast) {
  changes = [
    Edit.of(details_for("North"), details_for("North", 2, 90)),
    Edit.of(details_for("North"), details_for("North", 2, 900)),
  ]
  _ = worlds.secretly_either(
    owner: scene.farmer,
    outsiders: [copy scene.buyer],
    () => scene.farmer.post_call(Server.ponds.update(scene.pond_id, changes[0])),
    () => scene.farmer.post_call(Server.ponds.update(scene.pond_id, changes[1])),
  )
}

test "nothing tells one farm what another has sampled or requested" with scenarios {
  set_time_limit(5m)
  two_worlds.run(play, worlds => {
    (Cast { farmer: ann, pond_id, .. }, bo) = (cast(), joined_as("bo", :farmer).0)
    _ = worlds.secretly_either(
      owner: ann,
      outsiders: [copy bo, anonymous()],
      () => sample_and_ask(ann, pond_id, 16.5, weeks_ahead: 1),
      () => sample_and_ask(ann, pond_id, 16.9, weeks_ahead: 2),
    )
    try_posting_prices(bo)
  })
}

fn sample_and_ask(
  farm: TestClient,
  pond_id: Str,
  weight: SampleWeight,
  weeks_ahead: Size,
) -> Reply {
  add_sample(farm, pond_id, sample(0, weight))
  farm.post_call(asking(farm, pond_id, weeks_ahead))
}

// two_worlds can't make this call up by itself.
fn try_posting_prices(outsider: TestClient) {
  change = Edit.of(Sheet { grades: [] }, Sheet { grades: three_grades().grades })
  _ = outsider.post_call(Server.prices.post(change))
}

// List what a lower role may use after `except`, so that a route that's added later is refused too.
const only_for_admins = """
  /_calls/people/* except /_calls/people/list /_calls/people/invite /_calls/people/withdraw
  /_calls/people/set_disabled /_calls/people/email_of
  """

// The first list can only be posted once, so that's done before either user is set up.
fn play_with_prices(scene: fn()) {
  play(() => {
    post_prices(signed_in("admin"))
    scene()
  })
}

// This is called for each of two users, on one server. If the test can't make an export work, it
// prints a line to add here, and a release waits for that.
fn set_up_users(name: Str) -> Customer {
  (user, signed_out, admin) = (joined(name), joined("old-{name}"), signed_in("admin"))
  expect signed_out.post("/_calls/sign_out", "").status() == 204
  ((clerk, _), (leaver, leaver_id)) =
    (joined_as("clerk-{name}", :buyer), joined_as("left-{name}", :buyer))
  post_prices(admin)
  add_ponds(admin, user, name)
  Customer {
    people: [user],
    staff: [copy admin, copy clerk],  // They may see every user's data.
    staff_only: [
      "/_calls/people/*", "/_calls/prices/post", "/_calls/prices/to_edit", "/_calls/deals/confirm",
      "/_calls/deals/decline", "/_calls/deals/weigh", "/_calls/intake/*",
    ],
    refused: [(signed_out, "/_calls/account/me"), (clerk, only_for_admins)],
    leavers: [(leaver, admin.new_call(Server.people.set_disabled(leaver_id, true)))],
  }
}

// Gives a farm a pond at each stage, so that every export has something to work on.
fn add_ponds(buyer: TestClient, farm: TestClient, name: Str) {
  stages = ["Idle", "Offered", "Sold", "Dropped", "Weighed", "Delivered"]
  [_, offered, sold, dropped, weighed, delivered] =
    stages.map(stage => Cast(buyer, farm, "{stage} pond of {name}")) else panic("there are six")

  _ = (offered.ask(0), sold.agree_one_price(0), dropped.agree_one_price(0))
  farm.send(Server.deals.call_off(dropped.seen(), "Called off by {name}"))
  _ = (weighed.take_to(:awaiting, kilos: 1_600), delivered.take_to(:awaiting, kilos: 1_600))
  farm.send(Server.deals.dispute(delivered.seen(), "Disputed by {name}"))
  farm.send(Server.deals.accept(delivered.seen()))
  farm.send(Server.deals.deny_delivery(weighed.seen(), "Denied by {name}"))
  buyer.send(Server.deals.weigh(weighed.seen(), all_medium(1_500)))
  farm.send(delivered.restocking())
  farm.send(delivered.undoing())
  emptied = Seen.of(own_pond(farm, delivered.pond_id))
  farm.send(Server.ponds.restock(emptied, details_for("Restocked pond of {name}")))
}
