// One team's part of a batch, whether that has been sent or not.
import fields
import extra/data_table { column }
import ../../share/kit { ShirtSize }
import ../../share/money { pesos }
import ../../share/numbers { highest_number }
import ../../src/batches { Line }
import ../../src/teams { ListedTeam }
import ./jersey { Jersey }

pub data TeamLines { team: ListedTeam, lines: List<Line> }

// The server sends each team's lines together.
pub fn by_team(lines: [Line]) -> List<TeamLines> {
  var groups = List<TeamLines>()
  for line in lines {
    if groups.last()?.team.id != line.team.id {
      groups.push(TeamLines { team: line.team, lines: [] })
    }

    groups[groups.size - 1].lines.push(line)
  }

  groups
}

pub fn team_ids(lines: [Line]) -> List<Text> { by_team(lines).map(group => group.team.id) }

// What the printer has to cut, with a text for each style, such as "Sando: 2 × M, 1 × XL".
pub fn cutting_list(lines: [Line]) -> List<Text> {
  var counted = List<Text>()
  for style in Set.of(lines.map(line => line.style)) {
    sizes = ShirtSize.all.filter_map(size => {
      count = lines.count(line => line.style == style and line.size == size)
      if count > 0 { Text("{count} × {size.label}") } else { none }
    })

    counted.push("{style.name} ({style.description().lower_ascii()}): {sizes.join(", ")}")
  }

  counted.sorted()
}

pub fn jersey_count(count: Int) -> Text { count.with_noun("jersey", "jerseys") }

pub view Totals(lines: List<Line>) {
  <dl class="stats">
    <div><dt>"Jerseys"</dt><dd>"{lines.size}"</dd></div>
    <div><dt>"Teams"</dt><dd>"{by_team(lines).size}"</dd></div>
    <div><dt>"Total price"</dt><dd>{pesos(lines.sum(line => line.style.price))}</dd></div>
  </dl>
}

pub data SheetRow {
  number: Int,
  lettering: Text,
  size: ShirtSize,
  style: Text,
  player: Text,
  is_disabled: Bool,
}

pub SheetRow is fields.Fields

pub view DisabledMark() {
  <span class="badge danger screen-only">"Account disabled"</span>
}

// `disabled_ids` has the players to mark, and `children` goes at the end of the heading.
pub view TeamSheet(group: TeamLines, disabled_ids: List<Text> = [], children: view()) {
  live team = group.team.details
  live rows = group.lines.map(line => SheetRow {
    number: line.number,
    lettering: line.lettering,
    size: line.size,
    style: line.style.name,
    player: line.player,
    is_disabled: disabled_ids.has(line.player_id),
  })

  live columns = [
    column("number", "No.", sortable: false, cell_class: "sheet-number"),
    column("lettering", "Name on back", sortable: false, cell_class: "wrap"),
    column("size", "Size", sortable: false, cell_class: "sheet-size"),
    column("style", "Style", sortable: false, cell_class: "wrap"),
  ]

  // A team has only so many numbers, so one page holds them all.
  live whole_team = data_table.Query { page_size: highest_number + 1 }
  live table = data_table.table(@rows, row => "{row.number}", @columns, @whole_team)

  <article class="card stack team-sheet">
    <div class="heading">
      <Jersey colors={@team.colors} pattern={:side_panels} aria-hidden="true"/>
      <hgroup>
        <h3>{@team.name}</h3>
        <p>"{jersey_count(group.lines.size)} · {@team.colors.description()}"</p>
      </hgroup>
      children()
    </div>
    <data_table.Table table={@table} label={@team.name} cards={false}>
      view cell(row, field) {
        match field {
          "number" => <b class="digits">"{row.number}"</b>
          "lettering" => <div class="named">
            <b>{row.lettering}</b><small class="muted">{row.player}</small>
            if row.is_disabled { <DisabledMark/> }
          </div>
          "size" => "{row.size.label}"
          else => "{@table.cell_text(row, field)}"
        }
      }
    </data_table.Table>
    <ul class="cutting muted">
      for entry in cutting_list(group.lines) { <li>{entry}</li> }
    </ul>
  </article>
}
