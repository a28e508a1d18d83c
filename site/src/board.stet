// The commissions as the player reads them: the next two above the plan, and all ten below it.
import fields
import icons { Icon }
import extra/data_table { column }
import ./commissions { Commission }
import ./playback
import ./standings { Standing, Status }

// These stay at the top of the window for as long as the plan is in it.
pub view NextCommissions() {
  live coming = playback.commissions.filter(it => not it.is_decided())

  if @coming.is_empty() { return }
  <ol class="next" aria-label="The next commissions">
    for standing in @coming[..min(@coming.size, 2)] {
      commission = standing.commission
      <li>
        <b>"Commission of {commission.year} "</b>
        <span class="terms">
          <span>"{commission.wood.title}: {commission.wanted.with_commas()} wanted. "</span>
          <span>"Bury in {years_to_bury(commission)}. "</span>
        </span>
        <Badge status={standing.status} text={describe(standing)}/>
      </li>
    }
  </ol>
}

fn years_to_bury(commission: Commission) -> Text {
  "{commission.first_year_to_bury()}–{commission.last_year_to_bury()}"
}

pub fn describe(standing: Standing) -> Text {
  count = standing.count else return standing.status.title
  "{standing.status.title} with {count.with_commas()}"
}

view Badge(status: Status, text: Str) {
  <span class="standing"><Mark status={status}/>{text}</span>
}

// Each status has a shape of its own, as well as a color.
pub view Mark(status: Status) {
  <span class="mark mark-{status.name}">
    match status {
      :met => <Icon name={icons.check}/>
      :missed => <Icon name={icons.x}/>
      :on_course => <Icon name={icons.flag_triangle_right}/>
      :open => <Icon name={icons.diamond}/>
    }
  </span>
}

pub data Row {
  title: Text,
  wanted: Text,
  bury_in: Text,
  reward: Text,
  standing: Text,
  status: Status,
}

pub Row is fields.Fields

fn row_of(standing: Standing) -> Row {
  commission = standing.commission
  Row {
    title: "{commission.year} {commission.wood.title}",
    wanted: commission.wanted.with_commas(),
    bury_in: years_to_bury(commission),
    reward: "+{commissions.reward(commission.wood).with_commas()}",
    standing: describe(standing),
    status: standing.status,
  }
}

pub view AllCommissions() {
  live rows = playback.commissions.map(row_of)
  live columns = [
    column("title", "Year and wood", sortable: false),
    column("wanted", "Survivors wanted", sortable: false, numeric: true),
    column("reward", "Room if met", sortable: false, numeric: true),
    column("bury_in", "Bury in", sortable: false),
    column("standing", "Standing", sortable: false),
  ]
  live table = data_table.table(@rows, row => row.title, @columns)

  <section class="commissions">
    <h2>"Commissions"</h2>
    <p>
      "Only broods that you bury for {commissions.shortest_counting_term} years or more count. "
      "One that's on course will be met, if this plan is the last that you bury in its wood."
    </p>
    <data_table.Table table={@table} label="Commissions">
      view cell(row, field) {
        if field == "standing" {
          <Badge status={row.status} text={row.standing}/>
        } else {
          {@table.cell_text(row, field)}
        }
      }
    </data_table.Table>
  </section>
}
