// Work that can no longer be changed, with its marks if the viewer may see them.
import icons { Icon }
import ../../share/records { Entry }
import ../../src/feedback { Feedback, Finding }
import ../../src/work { WorkPage }
import ./arrangement { Arrangement, Holder }
import ./cards { EntryCard, PersonSummary }
import ./chart { LivesChart }
import ./timeline

pub view MarkedWork(page: WorkPage) {
  live arranged = Arrangement.of(page.records, page.sorting)

  if page.feedback is some(given) { <Marks given={given}/> }
  <div class="people">
    <LivesChart records={page.records} rows={chart.rows_of(@arranged)}/>
    for holder in @arranged.holders {
      Holder { person, entries, .. } = holder
      <section class="person" aria-label={person.name()}>
        <PersonSummary
          id={person.id}
          name={person.name()}
          note={person.notes.note}
          entries={entries}
          scale={timeline.scale_for(page.records)}
        >
          view buttons() {
            if page.feedback is some(given) and not entries.is_empty() {
              <Verdicts given={given} person_id={person.id}/>
            }
          }
        </PersonSummary>
        for entry in entries {
          <MarkedEntry page={page} entry={entry} among={entries}/>
        }
      </section>
    }
    if not @arranged.unsorted.is_empty() {
      <section class="person" aria-label="Unsorted">
        <div class="summary">
          <h3>"Unsorted"</h3><p class="note">"Each counts as a person by itself."</p>
        </div>
        for entry in @arranged.unsorted { <MarkedEntry page={page} entry={entry} among={[]}/> }
      </section>
    }
  </div>
}

view Marks(given: Feedback) {
  live pair_count = given.tally.matched + given.tally.merged + given.tally.split

  <section class="card marks" aria-label="Marks">
    <div class="score">
      <strong>"{given.percent}%"</strong>
      <dl>
        <dt>"Pairs rightly together"</dt><dd>"{given.tally.matched}"</dd>
        <dt>"Pairs wrongly together"</dt><dd>"{given.tally.merged}"</dd>
        <dt>"Pairs wrongly apart"</dt><dd>"{given.tally.split}"</dd>
      </dl>
      <small class="muted">
        "That's {given.tally.matched} right, of the {@pair_count.with_noun("pair", "pairs")} that this work or the solution put together."
      </small>
    </div>
    if given.percent == 100 {
      <p class="perfect">
        <Icon name={icons.circle_check}/>"Every life is whole, and none is mixed with another."
      </p>
    } else {
      <Findings title="Wrongly merged" findings={given.merged} if_none="No two lives were merged."/>
      <Findings title="Wrongly split" findings={given.split} if_none="No life was split."/>
    }
  </section>
}

view Findings(title: Str, findings: [Finding], if_none: Str) {
  <div class="findings">
    <h2>{title}</h2>
    if findings.is_empty() { <p class="muted">{if_none}</p> }
    <ul>
      for i, finding in findings key i { <li>{finding.text}</li> }
    </ul>
  </div>
}

view Verdicts(given: Feedback, person_id: Int) {
  live is_merged = given.merged.any(finding => finding.person_ids.has(person_id))
  live is_split = given.split.any(finding => finding.person_ids.has(person_id))

  if @is_merged { <span class="badge danger">"Merged"</span> }
  if @is_split { <span class="badge warning">"Split"</span> }
  if not @is_merged and not @is_split { <span class="badge success">"Right"</span> }
}

view MarkedEntry(page: WorkPage, entry: Entry, among: [Entry]) {
  <EntryCard entry={entry} among={among} scale={timeline.scale_for(page.records)}>
    if page.feedback?.true_lives.get(entry.number - 1) is some(name) {
      <p class="true-life">"Really " <b>{name}</b></p>
    }
  </EntryCard>
}
