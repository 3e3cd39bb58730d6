// A bar for each coming week, of the shrimp that are confirmed and that are waiting for a price.
import ../../src/intake { IntakeWeek }
import ./format

pub view IntakeChart() {
  live loaded = Server.intake.by_week()
  live weeks = @loaded else []
  live busiest = @weeks.map(week => week.confirmed + week.waiting).max() else 0

  <div class="card stack intake">
    <div class="row">
      <h2>"Still to come"</h2>
      <span class="legend end"><i class="confirmed"></i>"Confirmed"</span>
      <span class="legend"><i class="waiting"></i>"Waiting for a price"</span>
    </div>
    <ol>
      for position, week in @weeks {
        <WeekBar week={week} position={position} scale={max(@busiest, 1)}/>
      }
    </ol>
  </div>
}

// `scale` is the weight that fills a bar.
view WeekBar(week: IntakeWeek, position: Size, scale: Int) {
  <li>
    <strong>{format.week_name(position, week.monday)}</strong>
    <svg viewBox="0 0 100 1" preserveAspectRatio="none" aria-hidden="true">
      <rect class="waiting" height="1" width="{(week.confirmed + week.waiting) * 100 / scale}"/>
      <rect class="confirmed" height="1" width="{week.confirmed * 100 / scale}"/>
    </svg>
    <span>{summary(week)}</span>
  </li>
}

fn summary(week: IntakeWeek) -> Text {
  var parts = List<Text>()
  if week.confirmed > 0 {
    parts.push("{format.kilos(week.confirmed)} for {format.whole_money(week.cost)}")
  }

  if week.waiting > 0 { parts.push("{format.kilos(week.waiting)} waiting") }
  if parts.is_empty() { "Nothing yet" } else { parts.join(", ") }
}
