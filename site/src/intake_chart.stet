// A bar for each coming week, of the shrimp that are delivered, confirmed and waiting for a price.
import ../../src/intake { IntakeWeek }
import ./format

pub view IntakeChart() {
  live loaded = Server.intake.by_week()
  live weeks = @loaded else []
  live busiest = @weeks.map(week => week.delivered + week.confirmed + week.waiting).max() else 0

  <div class="card stack intake">
    <div class="row">
      <h2>"Delivered and still to come"</h2>
      <span class="legend end"><i class="delivered"></i>"Delivered"</span>
      <span class="legend"><i class="confirmed"></i>"Confirmed"</span>
      <span class="legend"><i class="waiting"></i>"Waiting for a price"</span>
    </div>
    <ol>
      for position, week in @weeks {
        <WeekBar week={week} position={position} scale={max(@busiest, 1)}/>
      }
    </ol>
  </div>
}

// `scale` is the weight that fills a bar.
view WeekBar(week: IntakeWeek, position: Size, scale: Int) {
  sold = week.delivered + week.confirmed

  <li>
    <strong>{format.week_name(position, week.monday)}</strong>
    <svg viewBox="0 0 100 1" preserveAspectRatio="none" aria-hidden="true">
      <rect class="waiting" height="1" width="{(sold + week.waiting) * 100 / scale}"/>
      <rect class="confirmed" height="1" width="{sold * 100 / scale}"/>
      <rect class="delivered" height="1" width="{week.delivered * 100 / scale}"/>
    </svg>
    <div>
      if week.delivered > 0 {
        <p>
          "{format.kilos(week.delivered)} delivered for {format.whole_money(week.delivered_total)}"
        </p>
      }
      <span>{still_to_come(week)}</span>
    </div>
  </li>
}

fn still_to_come(week: IntakeWeek) -> Text {
  var parts = List<Text>()
  if week.confirmed > 0 {
    parts.push("{format.kilos(week.confirmed)} for {format.whole_money(week.confirmed_total)}")
  }

  if week.waiting > 0 { parts.push("{format.kilos(week.waiting)} waiting") }
  if week.delivered == 0 {
    return if parts.is_empty() { "Nothing yet" } else { parts.join(", ") }
  }

  if parts.is_empty() { "Nothing still to come" } else { "Still to come: {parts.join(", ")}" }
}
