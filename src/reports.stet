// What a farmer is shown of a pond: its forecast, its request, and any undo that's on offer.
import time
import server/backend { User }
import ./access { FarmRequest }
import ./crops { is_offer_on, UndoOffer }
import ./forecast { Deal, Facts, Outlook }
import ./harvests { Harvest }
import ./insights { Insights }
import ./ponds { Details, OwnPond }
import ./prices
import ./state { Pond, State }

// `harvest` is the request that holds the crop that's in the pond, or else the latest one for it.
pub data PondReport {
  pond: OwnPond,
  today: time.Date,
  outlook: Outlook,
  insights: Insights,
  harvest: Harvest?,
  undo: UndoOffer?,
}

pub data Farm { today: time.Date, reports: List<PondReport> }

pub fn facts_of(db: State, pond: Pond, today: time.Date) -> Facts {
  Facts { samples: pond.samples, estimates: pond.estimates, ladder: prices.ladder_in(db), today }
}

pub fn report(db: State, user: User, id: Str, pond: Pond, today: time.Date) -> PondReport {
  claim result.pond.id == id and is_report_on(result, db, user.id, pond, today)

  sale = access.sale(db, user, id, pond.crop)
  facts = Facts { ..facts_of(db, pond, today), deal: sale?.request.deal() }
  outlook: Outlook = if crops.has_weight(sale) { :harvested } else { forecast.outlook(facts) }
  prove crops.has_weight(sale) or is_outlook_of(outlook, db, pond, facts.deal, today)
  situation = access.situation_in_own_pond(today)
  PondReport {
    pond: ponds.shown(id, pond),
    today,
    outlook,
    insights: if outlook is :ready(ready) { insights.about(ready, facts) } else { Insights {} },
    harvest: (if sale is none { unsold_request(db, user, id, pond, today) } else { sale }).map(
      found => harvests.shown(db, user, found, today, situation)
    ),
    undo: crops.undo_offer(db, user, id, pond, today),
  }
}

fn unsold_request(db: State, user: User, id: Str, pond: Pond, today: time.Date) -> FarmRequest? {
  if access.open_request(db, user, id, pond.crop, today) is some(waiting) { return waiting }
  access.latest_request(db, user, id, pond.crop)
}

// ## What a report has to say

// A pond is valued from its own samples and estimates, today, by the list in force and by the
// grades that are confirmed for its crop. Once that crop is weighed, it has no forecast.
pub spec fn is_report_on(
  report: PondReport,
  db: State,
  farm_id: Str,
  pond: Pond,
  today: time.Date,
) -> Bool {
  opaque

  Pond { name, estimates, samples, .. } = pond
  report.today == today
    and report.pond.crop == pond.crop
    and report.pond.details == Details { name, estimates }
    and report.pond.samples == samples
    and is_offer_on(report.undo, db, farm_id, report.pond.id, pond, today)
    and every id: Text {
      if db.crop_request(id, farm_id, report.pond.id, pond.crop) is some(saved) {
        match saved.status {
          :awaiting | :disputed | :accepted => report.outlook is :harvested
          :confirmed => saved.confirmed is some(ladder)
            and is_outlook_of(
              report.outlook,
              db,
              pond,
              Deal { week: saved.terms.projection.week, ladder },
              today,
            )
          else => true
        }
      }
    }
    and (is_outlook_of(report.outlook, db, pond, none, today) or any id: Text {
      db.crop_request(id, farm_id, report.pond.id, pond.crop)?.status.is_sold() == true
    })
}

spec fn is_outlook_of(
  outlook: Outlook,
  db: State,
  pond: Pond,
  deal: Deal?,
  today: time.Date,
) -> Bool {
  opaque

  Pond { samples, estimates, .. } = pond
  identical(outlook, forecast.outlook(Facts {
    samples,
    estimates,
    ladder: prices.ladder_in(db),
    deal,
    today,
  }))
}
