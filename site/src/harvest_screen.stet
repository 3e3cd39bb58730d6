// One request, which its farmer and the buyers see alike.
import locale
import ../../share/grades { Ladder }
import ../../src/account
import ../../src/harvests { Harvest }
import ../../src/people
import ../../src/request { Step, Terms }
import ./confirmed_grades { ConfirmedGrades }
import ./format
import ./harvest_actions { HarvestActions }
import ./layout { Shell }
import ./statement_table { StatementTable }
import ./status { StatusBadge }

view HarvestScreen(id: Text) at "/harvests/{id}" in Shell {
  live me = await Server.account.me()
  live harvest = await Server.harvests.one(id)
  live terms = @harvest.terms

  <title>"{@harvest.farm}, {@terms.pond_name}"</title>
  <header>
    <hgroup>
      <h1>"{@harvest.farm}, {@terms.pond_name}"</h1>
      <p class="row">
        "Week of {locale.date(@terms.projection.week, :long)}"
        <StatusBadge status={@harvest.standing.status}/>
      </p>
    </hgroup>
    <div class="row">
      if @harvest.own_pond_id is some(pond_id) { <a href="/ponds/{pond_id}">"Open the pond"</a> }
      <HarvestActions harvest={@harvest}/>
    </div>
  </header>
  if @harvest.is_on_hold {
    <p class="alert warning">
      "This farm is disabled, so its request isn't counted and can't be confirmed."
    </p>
  }
  <Figures harvest={@harvest}/>
  <div class="panels">
    <div class="stack">
      if @harvest.standing.confirmed is some(confirmed) {
        if @harvest.standing.statement is some(landed) {
          <div class="card stack latest-statement">
            <h2>"Statement"</h2>
            <StatementTable landed={landed} confirmed={confirmed}/>
          </div>
        }
        <ConfirmedGrades ladder={confirmed}/>
      }
      <Requested terms={@terms}/>
    </div>
    <div class="card stack">
      <h2>"History"</h2>
      <ol class="history">
        for i, step in @harvest.history key i {
          <HistoryLine
            title={title_of(@harvest.history, i)}
            step={step}
            confirmed={@harvest.standing.confirmed}
            farm_id={@harvest.farm_id}
            is_for_buyer={@me.is_buyer}
          />
        }
      </ol>
    </div>
  </div>
}

view Figures(harvest: Harvest) {
  kind = match harvest.standing.status {
    :awaiting => "Recorded"
    :disputed => "Disputed"
    :accepted => "Delivered"
    else => "Projected"
  }

  // A harvest that isn't confirmed, or is called off, has no total. This is what it would come to.
  price = harvest.price else harvest.list_price_now
  total = harvest.total else harvest.projected_total

  <dl class="stats">
    <div><dt>"{kind} weight"</dt><dd>{format.kilos(harvest.kilos)}</dd></div>
    <div>
      <dt>
        if harvest.standing.statement is not none {
          "Average price"
        } else if harvest.standing.confirmed is not none {
          "Confirmed for {harvest.grade}"
        } else {
          "List price today"
        }
      </dt>
      <dd>"{format.money(price)} a kg"</dd>
    </div>
    <div><dt>"{kind} total"</dt><dd>{format.money(total)}</dd></div>
  </dl>
}

view Requested(terms: Terms) {
  projection = terms.projection

  <div class="card stack">
    <h2>"When it was requested"</h2>
    <dl class="facts">
      <div><dt>"Contact"</dt><dd>{terms.farm_email}</dd></div>
      <div>
        <dt>"Last sample"</dt>
        <dd>"{format.grams(terms.last_sample.weight)} on {format.day(terms.last_sample.day)}"</dd>
      </div>
      <div>
        <dt>"Projected size"</dt>
        <dd>"{format.grams(projection.size)} on {format.day(projection.day)}"</dd>
      </div>
      <div><dt>"Projected weight"</dt><dd>{format.kilos(projection.kilos)}</dd></div>
      <div><dt>"Grade"</dt><dd>{projection.grade}</dd></div>
      <div><dt>"List price"</dt><dd>"{format.money(projection.list_price)} a kg"</dd></div>
    </dl>
  </div>
}

fn title_of(history: [Step], position: Size) -> Text {
  step = history[position]
  was_weighed = position > 0 and history[position - 1].statement is not none
  weight = step.statement.map(landed => " at {format.kilos(landed.delivered())}") else ""
  match step.status {
    :waiting => "Requested by {step.by}"
    :confirmed if was_weighed => "Reported as not delivered by {step.by}"
    :awaiting => "Weighed{weight} by {step.by}"
    else => "{step.status.label}{weight} by {step.by}"
  }
}

view HistoryLine(title: Str, step: Step, confirmed: Ladder?, farm_id: Str, is_for_buyer: Bool) {
  <li>
    <strong>{title}</strong>
    if not step.note.is_blank() { <p>"“{step.note}”"</p> }

    // An answer is to the statement above it, so that isn't repeated.
    if step.status is :awaiting and step.statement is some(landed) and confirmed is some(ladder) {
      <StatementTable landed={landed} confirmed={ladder}/>
    }

    // Anyone can take any name, so this goes by the account.
    if step.by_id is some(by_id) {
      <small class="muted side">
        if by_id == farm_id {
          "For the farm"
        } else {
          "For the packing house"
          if is_for_buyer { <Email member_id={by_id}/> }
        }
      </small>
    }
    <small class="muted">{locale.date_time(step.at)}</small>
  </li>
}

view Email(member_id: Str) {
  live found = Server.people.email_of(member_id)

  if @found is some(some(email)) { ", {email}" }
}
