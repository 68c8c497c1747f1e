// How an entry and a person are drawn, whether a student is sorting them or the tutor is.
import icons { Icon }
import ../../share/lifespan
import ../../share/records { Entry, Kind }
import ./timeline { Ruler, Scale, YearsBar }

// `among` has all the entries of the person that this one is in, and is empty if it's unsorted.
pub view EntryCard(entry: Entry, among: [Entry], scale: Scale, buttons: view(), children: view()) {
  live record = entry.record
  live is_clashing = lifespan.clashes(among).any(clash => {
    clash.first.number == entry.number or clash.second.number == entry.number
  })

  <article
    class="entry {@record.kind.name}"
    class.clashing={@is_clashing}
    aria-label="Entry {entry.number}"
  >
    <header>
      <span class="entry-number">"{entry.number}"</span>
      <span class="kind"><KindIcon kind={@record.kind}/>"{@record.kind.label} {@record.year}"</span>
      <span class="end">buttons()</span>
    </header>
    <p class="written">
      <b>{@record.name}</b>
      if not @record.place.is_blank() { ", {@record.place}" }
    </p>
    if not @record.details.is_blank() { <p class="details">{@record.details}</p> }
    <p class="range">"Born {@record.born.text()}"</p>
    <YearsBar scale={scale} years={@record.born} overlap={lifespan.birth_years(among)}/>
    children()
  </article>
}

pub view KindIcon(kind: Kind) {
  match kind {
    :baptism => <Icon name={icons.droplet}/>
    :marriage => <Icon name={icons.church}/>
    :census => <Icon name={icons.house}/>
    :childs_baptism => <Icon name={icons.baby}/>
    :sponsor => <Icon name={icons.signature}/>
    :burial => <Icon name={icons.flower_2}/>
  }
}

pub fn heading_id(person_id: Int) -> HtmlName { "person-{person_id}" }

// The top of a person: who they are, when they can have been born, how far their life goes, and
// what's wrong with them.
pub view PersonSummary(
  id: Int,
  name: Str,
  note: Str,
  entries: [Entry],
  scale: Scale,
  buttons: view(),
) {
  live years = lifespan.birth_years(entries)

  <div class="summary">
    <header>
      <h3 id={heading_id(id)} tabindex="-1">{name}</h3><span class="end">buttons()</span>
    </header>
    if not note.is_blank() { <p class="note">{note}</p> }
    <p class="born">
      if @years is some(overlap) {
        "Born {overlap.text()}"
      } else if entries.is_empty() {
        "No entries yet"
      } else {
        "No possible year of birth"
      }
    </p>
    if lifespan.extent(entries) is some(life) { <p class="extent">{life.text()}</p> }
    <Ruler scale={scale} overlap={@years}/>
  </div>
  <div class="warnings" role="status">
    for clash in lifespan.clashes(entries) {
      <p class="warning-line"><Icon name={icons.triangle_alert}/>{clash.text()}</p>
    }
  </div>
}

pub view EditAndDelete(what: Str, on.edit, on.delete) {
  <button class="ghost icon small" aria-label="Edit {what}" on.click={on.edit()}>
    <Icon name={icons.pencil}/>
  </button>
  <button class="ghost icon small" aria-label="Delete {what}" on.click={await on.delete()}>
    <Icon name={icons.trash_2}/>
  </button>
}
