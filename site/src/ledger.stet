// The account of every brood that has emerged.
import fields
import extra/data_table { column }
import ./playback
import ./save_chorus { SaveChorusButton }
import ./summers { Summer, Swarm }

pub data Entry {
  id: Text,
  year: Int,
  wood: Text,
  laid: Int,
  term: Int,
  is_hybrid: Bool,
  emerged: Int,
  eaten: Int,
  survived: Int,
  eggs: Int,
}

pub Entry is fields.Fields

fn entries(summers: [Summer]) -> List<Entry> {
  var all = List<Entry>()
  for summer in summers {
    for swarm in summer.swarms { all.push(entry("{all.size}", summer, swarm)) }
  }

  all
}

fn entry(id: Str, summer: Summer, swarm: Swarm) -> Entry {
  brood = swarm.emergence.brood
  Entry {
    id,
    year: summer.year,
    wood: swarm.wood.title,
    laid: brood.laid,
    term: brood.term,
    is_hybrid: brood.is_hybrid,
    emerged: brood.size,
    eaten: swarm.emergence.eaten,
    survived: swarm.emergence.survivors,
    eggs: summer.eggs_of(swarm),
  }
}

pub view Ledger() {
  live rows = entries(playback.summers_so_far)
  live columns = [
    column("year", "Summer"),
    column("wood", "Wood"),
    column("laid", "Laid"),
    column("term", "Term"),
    column("emerged", "Emerged", numeric: true),
    column("eaten", "Eaten", numeric: true),
    column("survived", "Survived", numeric: true),
    column("eggs", "Eggs to invest", numeric: true),
  ]
  live table = data_table.table(@rows, row => row.id, @columns, default_sort: "-year")

  <section class="ledger">
    <header><h2>"Ledger"</h2><SaveChorusButton/></header>
    <data_table.Table table={@table} label="Ledger" empty="No brood has emerged yet.">
      view cell(row, field) { {cell_text(row, field) else @table.cell_text(row, field)} }
    </data_table.Table>
    if not @rows.is_empty() { <data_table.Footer table={@table}/> }
  </section>
}

fn cell_text(row: Entry, field: Str) -> Text? {
  match field {
    "year" => "{row.year}"
    "laid" => "{row.laid}"
    "term" => row.term.with_noun("year", "years") + (if row.is_hybrid { ", hybrid" } else { "" })
    "emerged" => row.emerged.with_commas()
    "eaten" => row.eaten.with_commas()
    "survived" => row.survived.with_commas()
    "eggs" => row.eggs.with_commas()
    else => none
  }
}
