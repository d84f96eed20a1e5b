// Plots each ranked shearer's time points against their fault points.
import ../../src/scoring { Points }
import ../../src/standings { Standing }

pub data Dot { key id: Text, name: Text, place: Int, time: Points, faults: Points }

pub fn dots_of(rows: [Standing]) -> List<Dot> {
  rows.filter_map(row => Dot {
    id: row.card.entry_id,
    name: row.card.name,
    place: try row.placing?.place,
    time: try row.points.time,
    faults: try row.placing?.fault_points,
  })
}

// The edges of the plot, in the drawing's own units.
const left = 50.0
const right = 430.0
const top = 10.0
const bottom = 250.0

// Runs from `low` to `high` points, with a tick every `step`.
data Axis { low: Int, high: Int, step: Int }

// Leaves some room past the smallest and largest values, and has at most seven ticks.
fn axis_for(values: [Points]) -> Axis {
  low = max(0, (values.min() else 0).to_int(:ceiling) - 1)
  high = (values.max() else 0).to_int(:floor) + 1
  step = max(1, (high - low).ceil_div(6))
  Axis { low, high: low + step * (high - low).ceil_div(step), step }
}

expect axis_for([9, 13]) == Axis { low: 8, high: 14, step: 1 }
expect axis_for([0, 0]) == Axis { low: 0, high: 1, step: 1 }
expect axis_for([3.5, 30.2]) == Axis { low: 3, high: 33, step: 5 }

fn Axis.ticks(self) -> List<Int> {
  List.filled_by((@high - @low) / @step + 1, i => @low + i * @step)
}

fn Axis.position(self, points: F64, start: F64, end: F64) -> F64 {
  (start + (end - start) * (points - F64(@low)) / F64(@high - @low)).round()
}

// The winner's dot comes first.
pub view TradeOffChart(dots: List<Dot>) {
  live times = axis_for(dots.map(dot => dot.time))
  live faults = axis_for(dots.map(dot => dot.faults))
  live best = F64(dots.first().map(dot => dot.time + dot.faults) else 0)

  // The time points at which the line of the best total enters and leaves the plot.
  live line_start = max(F64(@times.low), @best - F64(@faults.high))
  live line_end = min(F64(@times.high), @best - F64(@faults.low))

  fn x(points: F64) -> F64 { @times.position(points, left, right) }
  fn y(points: F64) -> F64 { @faults.position(points, bottom, top) }

  <svg
    viewBox="0 0 445 295"
    role="img"
    aria-label="Each shearer’s time points against their fault points"
  >
    for tick in @times.ticks() {
      <line class="grid" x1={x(F64(tick))} x2={x(F64(tick))} y1={top} y2={bottom}/>
      <text x={x(F64(tick))} y={bottom + 14.0}>{tick}</text>
    }
    for tick in @faults.ticks() {
      <line class="grid" x1={left} x2={right} y1={y(F64(tick))} y2={y(F64(tick))}/>
      <text x={left - 14.0} y={y(F64(tick))}>{tick}</text>
    }
    <text x="240" y="286">"← faster · time points"</text>
    <text transform="translate(10 130) rotate(-90)">"← neater · fault points"</text>
    <line
      class="best-total"
      x1={x(@line_start)}
      y1={y(@best - @line_start)}
      x2={x(@line_end)}
      y2={y(@best - @line_end)}
    />

    // The better places are drawn last, so that they're on top.
    for dot in dots.reversed() {
      <g class="dot" data-place={dot.place} data-tip={dot.name}>
        <circle cx={x(F64(dot.time))} cy={y(F64(dot.faults))} r="10"/>
        <text x={x(F64(dot.time))} y={y(F64(dot.faults))}>{dot.place}</text>
      </g>
    }
  </svg>
}
