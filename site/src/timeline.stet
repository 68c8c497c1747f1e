// Draws years of birth as bars. Every bar in an exercise is on the same scale, so that a person's
// entries line up under one another.
import ../../share/records { Record, Years }

// The scale runs from the start of `first` to the start of `end`, which are whole decades.
pub data Scale { first: Int, end: Int } where first < end

pub fn scale_for(records: [Record]) -> Scale {
  earliest = records.map(record => record.born.earliest).min() else 1850
  latest = records.map(record => record.born.latest).max() else 1899
  decades(earliest, latest)
}

// The chart of lives has a scale of its own, which goes on to the last entry.
pub fn scale_for_lives(records: [Record]) -> Scale {
  claim every it in records {
    result.first <= it.born.earliest
      and it.born.latest < result.end
      and result.first <= it.year < result.end
  }

  earliest = records.map(record => record.born.earliest).min() else 1850
  decades(earliest, records.map(record => record.year).max() else 1899)
}

fn decades(earliest: Int, latest: Int) -> Scale {
  Scale { first: earliest / 10 * 10, end: latest / 10 * 10 + 10 }
}

pub fn Scale.percent(self, years: Int) -> F64 { F64(years) * 100.0 / F64(@end - @first) }

// The decades to label, thinned out so that they don't collide.
pub fn Scale.ticks(self, most: Int = 6) -> List<Int> {
  step = (@end - @first).ceil_div(most * 10) * 10
  List.filled_by((@end - @first).ceil_div(step), i => @first + i * step)
}

// An entry's years, over a band that shows what they have in common with the person's others.
pub view YearsBar(scale: Scale, years: Years, overlap: Years? = none) {
  <div class="track" aria-hidden="true">
    <Span class="bar" scale={scale} years={years}/>
    if overlap is some(shared) { <Span class="overlap" scale={scale} years={shared}/> }
  </div>
}

// The labeled scale at the top of a person, with the years that are left for them.
pub view Ruler(scale: Scale, overlap: Years?) {
  <div class="ruler" aria-hidden="true">
    for year in scale.ticks() {
      <span class="tick" style.left="{scale.percent(year - scale.first)}%">"{year}"</span>
    }
    <div class="track">
      if overlap is some(shared) { <Span class="overlap" scale={scale} years={shared}/> }
    </div>
  </div>
}

pub view Span(scale: Scale, years: Years, ...span) {
  <span
    style.left="{scale.percent(years.earliest - scale.first)}%"
    style.width="{scale.percent(years.latest - years.earliest + 1)}%"
    ...
  ></span>
}
