/* Lives at a glance. The rows and the scale leave the same room at each side, so their years line up. */
.chart { container-type: inline-size; margin: 0; padding: 0.5rem 0.75rem; border: 1px solid var(--border); border-radius: 12px; background: var(--slip) }
.people > .chart { grid-column: 1 / -1 }
.chart summary { padding: 0; font-family: var(--font-heading); font-size: 1.2rem; font-weight: 600 }
.chart > small { display: block; margin: 0.25rem 0 0 }
.chart-rows { --before: 13rem; --after: 1.75rem; --rule: light-dark(#0000001a, #ffffff21); position: relative; margin: 0; padding-top: 1.2rem }

.chart-scale { position: absolute; inset: 0 var(--after) 0 var(--before) }
.chart-scale span {
  position: absolute;
  inset-block: 0.1rem 0;
  padding-left: 0.2rem;
  border-left: 1px solid var(--rule);
  font-size: 0.75rem;
  line-height: 1;
  color: var(--muted-foreground);
}

.chart-row {
  position: relative;
  display: grid;
  grid-template-columns: var(--before) minmax(0, 1fr);
  gap: 0;
  align-items: center;
  width: 100%;
  padding: 0.2rem var(--after) 0.2rem 0;
  border-top: 1px solid var(--rule);
  border-radius: 0;
  text-align: start;
  white-space: normal;
}
.chart-row:hover { background: light-dark(#0000000a, #ffffff0f) }
.chart-name { display: flex; flex-wrap: wrap; gap: 0 0.5rem; align-items: center; padding-right: 0.75rem; font-size: 0.9rem; line-height: 1.25; overflow-wrap: anywhere }
.chart-name b { font-weight: 600 }
.chart-plot { container-type: inline-size; display: grid; gap: 2px }

.chart-life { position: relative; height: 0.5rem }
.chart-life span { position: absolute; background: var(--primary-text) }
.chart-line { top: calc(50% - 1px); height: 2px }
.chart-born { inset-block: 0; min-width: 3px; border-radius: 2px }

/* There's a column for each year. An entry starts in its own, and spans enough of them to hold it, so
   the grid puts one that's too near another on a line below. --share is at least an entry's width
   over the plot's, and a span is rounded to the nearest whole number, so adding 0.5 rounds it up. */
.chart-entries { --share: 0.25; display: grid; grid-template-columns: repeat(var(--years), minmax(0, 1fr)); grid-auto-columns: 0; grid-auto-flow: dense }
@container (min-width: 13.5rem) { .chart-entries { --share: 0.15 } }
@container (min-width: 17.5rem) { .chart-entries { --share: 0.115 } }
@container (min-width: 25rem) { .chart-entries { --share: 0.08 } }
@container (min-width: 40rem) { .chart-entries { --share: 0.05 } }
@container (min-width: 58rem) { .chart-entries { --share: 0.035 } }
.chart-entry {
  display: flex;
  grid-column-end: span calc(var(--years) * var(--share) + 0.5);
  gap: 1px;
  align-items: center;
  width: 2rem;
  height: 1.15rem;
  margin-left: calc(50cqw / var(--years) - 0.5rem);
  font-size: 0.7rem;
  font-weight: 700;
  color: var(--ink);
}
.chart-entry svg { flex: none; width: 1rem; height: 1rem }

/* Where there's little room, each name goes above its life, and every other label is left out. */
@container (max-width: 40rem) {
  .chart-rows { --before: 0.5rem }
  .chart-name { grid-column: 1 / -1; justify-self: start; padding-bottom: 0.2rem; background: var(--slip) }
  .chart-plot { grid-column: 2 }
  .chart-scale span:nth-child(even) { display: none }
}

/* Pressing a row goes to the person's heading, which has to stop below the bar along the top. */
.summary h3 { scroll-margin-top: calc(var(--look-bars) + 1.5rem) }
.summary h3:focus { outline: 2px solid var(--primary-text); outline-offset: 4px; border-radius: 2px }
