// The two tables of a class's results.
import fields
import extra/data_table
import ../../share/records { Record }
import ../../src/namesakes { Addresses }
import ../../src/results { Results }
import ./layout { Address }

pub view EntryLine(number: Int, record: Record) {
  <div class="entry-line {record.kind.name}">
    <span class="entry-number">"{number}"</span>
    <div>
      <b>{record.name}</b>
      <small>
        "{record.kind.label} {record.year}"
        if not record.place.is_blank() { ", {record.place}" }
      </small>
    </div>
  </div>
}

data EntryRow { number: Int, life: Text, students: Int, merged: Int, split: Int, wrong: Int }

EntryRow is fields.Fields

const entry_columns = [
  data_table.column("number", "Entry", width: 240),
  data_table.column("life", "Really", cell_class: "wrap"),
  data_table.column("students", "Students", width: 116),
  data_table.column("merged", "Merged", width: 106, cell_class: "wide-only"),
  data_table.column("split", "Split", width: 82, cell_class: "wide-only"),
  data_table.column("wrong", "Wrong pairs", width: 150),
]

pub view EntriesTable(found: Results) {
  live rows = found.entries.map(entry => EntryRow {
    number: entry.number,
    life: found.true_lives[entry.number - 1],
    students: entry.students,
    merged: entry.merged,
    split: entry.split,
    wrong: entry.merged + entry.split,
  })

  live most = @rows.map(row => row.wrong).max() else 1
  live table = data_table.table(@rows, row => "{row.number}", entry_columns, is_paged: false)

  <data_table.Table table={@table} label="Entries most often confused" class="confused">
    view cell(row, field) {
      match field {
        "number" => <EntryLine number={row.number} record={found.records[row.number - 1]}/>
        "wrong" => <span class="wrong-pairs">
          <span class="meter" aria-hidden="true">
            <span class="merged" style.width="{row.merged * 100 / @most}%"></span>
            <span class="split" style.width="{row.split * 100 / @most}%"></span>
          </span>
          <span class="figure">"{row.wrong}"</span>
        </span>
        "life" => "{row.life}"
        else => <span class="figure">{@table.cell_text(row, field)}</span>
      }
    }
  </data_table.Table>
}

data StudentRow { id: Text, name: Text, sorted: Int, percent: Int? }

StudentRow is fields.Fields

const student_columns = [
  data_table.column("name", "Name", cell_class: "wrap"),
  data_table.column("sorted", "Sorted"),
  data_table.column("percent", "Mark"),
]

pub view StudentsTable(id: Str, found: Results, addresses: Addresses) {
  live rows = found.standings.map(it => StudentRow {
    id: it.student.id,
    name: it.student.name,
    sorted: it.sorted,
    percent: it.percent,
  })

  live table = data_table.table(@rows, row => row.id, student_columns, is_paged: false)

  <data_table.Table
    table={@table}
    label="Students"
    empty="There's nobody to show."
    cards={false}
    class="standings"
  >
    view cell(row, field) {
      match field {
        "name" => {
          <a class="row-link" href="/exercises/{id}/results/{row.id}">{row.name}</a>
          <Address email={addresses.get(row.id)}/>
        }
        "sorted" => <span class="figure">"{row.sorted} of {found.records.size}"</span>
        else => if row.percent is some(mark) {
          <b class="figure">"{mark}%"</b>
        } else {
          <span class="figure muted">"Not handed in"</span>
        }
      }
    }
  </data_table.Table>
}
