// The chart of a pond's value after feed. Each week is a column, and pressing one chooses it.
import icons { Icon }
import ../../src/forecast { Forecast, Week }
import ./chart_layout { Band }
import ./format

pub view ValueChart(forecast: Forecast, chosen: Size?, may_choose: Bool, on.choose: Size) {
  live weeks = forecast.weeks
  live depths = chart_layout.depths(@weeks)

  <div class="chart" role="group" aria-label="Value after feed, week by week">
    <div class="bands">
      for band in chart_layout.bands(@weeks) { <GradeBand band={band} week={@weeks[band.first]}/> }
    </div>
    <svg
      class="line"
      viewBox="0 0 {@weeks.size * 100} 100"
      preserveAspectRatio="none"
      aria-hidden="true"
    >
      <line class="today" x1="0" x2="{@weeks.size * 100}" y1="{@depths[0]}" y2="{@depths[0]}"/>
      <polyline points={chart_layout.line_points(@weeks)}/>
    </svg>
    <div class="weeks">
      for position, week in @weeks key position {
        <button
          class="plain week"
          class.best={position == forecast.best}
          disabled={not may_choose}
          aria-pressed={chosen == position}
          aria-label="{format.week_name(position, week.projection.week)}: {format.whole_money(week.value)}{edge_words(week)}"
          on.click={on.choose(position)}
        >
          <span class="plot">
            <span class="point" style.top="{@depths[position]}%">
              <span class="tag">
                if week.is_confirmed {
                  <small>"Agreed"</small>
                } else if position == forecast.best {
                  <small>"Best"</small>
                }
                <b class="wide-only">{format.whole_money(week.value)}</b>
                <b class="narrow-only">{format.short_money(week.value)}</b>
              </span>
            </span>
          </span>
          <span class="when">{format.week_name(position, week.projection.week)}</span>
          <small class="size">{format.grams(week.projection.size)}</small>
          if week.edge is some(edge) {
            <small class="edge warning">
              <Icon name={icons.triangle_alert}/>
              <span class="wide-only">{format.whole_money(edge.value)}</span>
              <span class="narrow-only">{format.short_money(edge.value)}</span>
              <span>"at {format.money(edge.price)}"</span>
            </small>
          }
        </button>
      }
    </div>
  </div>
  if @weeks.any(week => week.edge is not none) {
    <p class="muted footnote">
      <span class="warning"><Icon name={icons.triangle_alert}/>" Close to the edge: "</span>
      "shrimp that are 5% smaller would fetch a lower price. The mark has the week's value at that price."
    </p>
  }
}

fn edge_words(week: Week) -> Text {
  week.edge.map(edge => ", close to the edge, {format.at_edge(edge)}") else ""
}

view GradeBand(band: Band, week: Week) {
  <div class="band" class.step-up={band.is_step_up} style.flex-grow="{band.week_count}">
    <b>
      if band.is_step_up { <Icon name={icons.arrow_up}/> }
      {week.grade}
    </b>
    <small>"{format.money(week.price)}/kg"</small>
  </div>
}

// The same line, small enough for a pond's card.
pub view Sparkline(forecast: Forecast) {
  live weeks = forecast.weeks
  live x = forecast.best * 100 + 50
  live y = chart_layout.depths(@weeks)[forecast.best]

  <svg
    class="sparkline"
    viewBox="40 0 {@weeks.size * 100 - 80} 100"
    preserveAspectRatio="none"
    aria-hidden="true"
  >
    <polyline points={chart_layout.line_points(@weeks)}/>
    <line x1="{@x}" x2="{@x}" y1="{@y}" y2="{@y}"/>
  </svg>
}
