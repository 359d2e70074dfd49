// Draws the parts of a family along one scale of ages.
import ../../share/ages { AgeRange }

// `possible` is what the gaps leave of `wanted`. It's none if they leave nothing.
pub data AgeRow { key id: Int, name: Text, wanted: AgeRange, possible: AgeRange? }

// The decades that hold every row.
data Scale { start: Int, end: Int }

fn Scale.new(rows: [AgeRow]) -> Scale {
  youngest = rows.map(row => row.wanted.low).min() else ages.youngest_age
  oldest = rows.map(row => row.wanted.high).max() else ages.oldest_age
  Scale { start: youngest / 10 * 10, end: oldest / 10 * 10 + 10 }
}

fn Scale.percent(self, years: Int) -> F64 { 100.0 * F64(years) / F64(@end - @start) }

pub view AgeChart(rows: List<AgeRow>) {
  live scale = Scale(rows)

  <div class="age-chart">
    for row in rows {
      <div class="age-row">
        <span dir="auto">{row.name}</span>
        <div class="track" aria-hidden="true">
          <Bar range={row.wanted} scale={@scale} class="wanted"/>
          if row.possible is some(possible) {
            <Bar range={possible} scale={@scale} class="possible"/>
          }
        </div>
        <strong>{row.possible?.label() else "none"}</strong>
      </div>
    }
    <div class="axis" aria-hidden="true">
      for decade in @scale.start / 10..=@scale.end / 10 {
        <span>"{decade * 10}"</span>
      }
    </div>
  </div>
}

view Bar(range: AgeRange, scale: Scale, ...div) {
  <div
    style.left="{scale.percent(range.low - scale.start)}%"
    style.width="{scale.percent(range.high - range.low + 1)}%"
    ...
  ></div>
}
