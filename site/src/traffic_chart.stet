// How many people look at the headphones in each week.
import ./calendar { Week }
import ./frame
import ./handle { Handle }
import ./planner
import ./plot { Drawing, GridLine, Pin, Plot, Weeks }
import ./shoppers { Visitors }

// The chart's units are days and visitors.
const area = frame.over_season(shoppers.max_traffic)

pub view TrafficChart() {
  live traffic = planner.current.market.traffic

  <section class="panel traffic">
    <header>
      <hgroup>
        <h2>"Store traffic"</h2>
        <p>
          "Shoppers who look at the headphones each week. Drag the dots"
          <span class="with-mouse">", or sketch across"</span> "."
        </p>
      </hgroup>
      <p class="total">"{@traffic.sum().with_commas()} in all"</p>
    </header>
    <Plot frame={area} pen={:traffic}>
      <Weeks/>
      for line in 0..=shoppers.max_traffic by 1000 {
        <GridLine frame={area} y={line} label={line.with_commas()}/>
      }
      <Drawing frame={area} label="The shoppers in each week">
        for week, visitors in @traffic key week {
          <path class="week" d="M {week * 7}.4 0 V {visitors} h 6.2 V 0"/>
        }
      </Drawing>
      for week, visitors in @traffic key week { <WeekMarker week={week} visitors={visitors}/> }
    </Plot>
  </section>
}

view WeekMarker(week: Week, visitors: Visitors) {
  <Pin frame={area} x={7.0 * F64(week) + 3.5} y={F64(visitors)}>
    <span class="visitors" aria-hidden="true">{visitors.with_commas()}</span>
    <Handle
      grip={:week(week)}
      label="Shoppers in the week of {calendar.label(week * 7)}"
      value={visitors}
      most={shoppers.max_traffic}
      reading={visitors.with_commas()}
    />
  </Pin>
}
