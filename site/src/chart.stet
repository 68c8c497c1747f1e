// Lives at a glance: a row for each person, on one scale, so that their lives can be compared.
import ../../share/lifespan
import ../../share/lifespan { Extent }
import ../../share/records { Entry, Record }
import ./arrangement { Arrangement }
import ./cards { KindIcon, heading_id }
import ./timeline { Scale, Span }

// `id` is the one that the person's PersonSummary has.
pub data Row { key id: Int, name: Text, entries: List<Entry> }

pub fn rows_of(arranged: Arrangement) -> List<Row> {
  arranged.holders.map(it => Row { id: it.id, name: it.person.name(), entries: it.entries })
}

// `records` are all of the exercise's, so that the scale stays still while they're sorted.
pub view LivesChart(records: [Record], rows: [Row]) {
  live scale = timeline.scale_for_lives(records)

  // This is hidden and not removed, so that it stays folded if it's emptied and filled again.
  <details class="chart" open hidden={rows.all(row => row.entries.is_empty())}>
    <summary>"Lives at a glance"</summary>
    <div class="chart-rows" style.--years="{@scale.end - @scale.first}">
      <div class="chart-scale" aria-hidden="true">
        for year in @scale.ticks(most: 12) {
          <span style.left="{@scale.percent(year - @scale.first)}%">"{year}"</span>
        }
      </div>
      for row in rows if not row.entries.is_empty() { <LifeRow row={row} scale={@scale}/> }
    </div>
    <small class="muted">
      "The bar is the years of birth. The line runs to the burial, or the last year known alive."
    </small>
  </details>
}

view LifeRow(row: Row, scale: Scale) {
  live extent = lifespan.extent(row.entries)

  <button
    class="plain chart-row"
    on.click={
      Window.focus(heading_id(row.id))
      Window.scroll_to(heading_id(row.id))
    }
  >
    <span class="chart-name">
      <b>{row.name}</b>
      if @extent is none { <span class="badge danger">"Can't fit"</span> }
    </span>
    <span class="chart-plot">
      if @extent is some(life) { <LifeLine life={life} scale={scale}/> }
      <span class="chart-entries">
        for entry in row.entries {
          <span
            class="chart-entry {entry.record.kind.name}"
            style.grid-column-start="{entry.record.year - scale.first + 1}"
            role="img"
            title="Entry {entry.number}: {entry.record.kind.label} {entry.record.year}"
          >
            <KindIcon kind={entry.record.kind}/>"{entry.number}"
          </span>
        }
      </span>
    </span>
  </button>
}

// The line ends in the middle of its last year, which is where that year's icons are.
view LifeLine(life: Extent, scale: Scale) {
  <span class="chart-life" role="img" title="Born {life.born.text()}. {life.text()}">
    <span
      class="chart-line"
      style.left="{scale.percent(life.born.earliest - scale.first)}%"
      style.width="{scale.percent(life.year - life.born.earliest) + scale.percent(1) / 2.0}%"
    ></span>
    <Span class="chart-born" scale={scale} years={life.born}/>
  </span>
}
