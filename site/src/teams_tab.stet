// The teams that have entered, where secretaries manage their own.
import calls
import fields
import icons { Icon }
import extra/data_table
import widgets/dialog
import ../../share/labels { pot_name }
import ../../src/account { Viewer }
import ../../src/entries { EnteredBy, TeamEmail }
import ../../src/following { Coverage, Lineup, PublicTeam }
import ./badges { RegionBadge }
import ./entry_forms { EntryEditor, NewEntryForm }

pub view TeamsTab(coverage: Coverage, viewer: Viewer?, entered_by: List<EnteredBy>) {
  live lineup = coverage.lineup
  live is_open = coverage.balls.is_empty()
  live places = @lineup.details.places()

  if not @is_open {
    <p class="alert"><Icon name={icons.lock}/>"Entries froze when the first ball was drawn."</p>
  } else if @lineup.teams.size == @places {
    <p class="alert">"Every place is taken. Entries can still be changed until the first ball."</p>
  } else if viewer is none {
    <p>
      <a class="button primary" href="/sign-in?tournament={@lineup.id}">
        "Sign in to enter a team"
      </a>
    </p>
  } else {
    <NewEntryForm lineup={@lineup}/>
  }
  <h2>"{@lineup.teams.size} of {@places} places taken"</h2>
  if viewer?.is_official == true {
    <OfficialsTable lineup={@lineup} entered_by={entered_by} is_open={@is_open}/>
  } else {
    <TeamTable lineup={@lineup} entered_by={entered_by} is_open={@is_open}/>
  }
}

// Only this view asks for the addresses, so they can't turn up on another tab.
view OfficialsTable(lineup: Lineup, entered_by: List<EnteredBy>, is_open: Bool) {
  live emails = Server.entries.emails(lineup.id)

  <TeamTable lineup={lineup} entered_by={entered_by} is_open={is_open} emails={@emails else []}/>
}

// The texts that the table sorts by.
data TeamRow { id: Text, name: Text, region: Text, pot: Text, secretary: Text }

TeamRow is fields.Fields

fn row_for(lineup: Lineup, team: PublicTeam, entered_by: [EnteredBy]) -> TeamRow {
  known = entered_by.first_where(it => it.team_id == team.id)
  TeamRow {
    id: team.id,
    name: team.entry.name,
    region: lineup.details.region(team.entry.region_id)?.name else "",
    pot: team.pot.map(pot => pot_name(pot)) else "No pot yet",
    secretary: if known?.is_own == true { "You" } else { known?.secretary else "" },
  }
}

fn columns_for(manages_any: Bool, is_open: Bool) -> List<data_table.Column> {
  var columns: List<data_table.Column> = [
    data_table.column("name", "Team"), data_table.column("region", "Region"),
    data_table.column("pot", "Pot"),
  ]
  if manages_any { columns.push(data_table.column("secretary", "Entered by")) }
  if manages_any and is_open {
    columns.push(data_table.actions_column("Changes", width: 170))
  }

  columns
}

view TeamTable(
  lineup: Lineup,
  entered_by: List<EnteredBy>,
  is_open: Bool,
  emails: List<TeamEmail> = [],
) {
  live rows = lineup.teams.map(team => row_for(lineup, team, entered_by))
  live columns = columns_for(not entered_by.is_empty(), is_open)
  live table = data_table.table(@rows, row => row.id, @columns, default_sort: "name")

  <data_table.Table table={@table} label="Teams" empty="No team has entered yet.">
    view cell(row, field) {
      team = lineup.teams.first_where(it => it.id == row.id) else return
      match field {
        "name" => <strong>{row.name}</strong>
        "region" => <RegionBadge details={lineup.details} region_id={team.entry.region_id}/>
        "secretary" if emails.first_where(it => it.team_id == row.id) is some(found) => {
          <div class="entered-by">
            "{row.secretary} " <small class="email muted">{found.email}</small>
          </div>
        }
        "actions" => if entered_by.any(it => it.team_id == row.id) {
          <TeamButtons lineup={lineup} team={team}/>
        }
        else => "{@table.cell_text(row, field)}"
      }
    }
  </data_table.Table>
}

view TeamButtons(lineup: Lineup, team: PublicTeam) {
  live name = team.entry.name
  live decision = calls.deciding_on(team)
  var is_editing = false

  <button class="ghost small" aria-label="Edit {@name}" on.click={@is_editing = true}>
    "Edit"
  </button>
  <button
    class="ghost small"
    aria-label="Withdraw {@name}"
    on.click={
      if await dialog.confirm(
        "Withdraw {@name}?",
        detail: "Another team can then take its place.",
        accept: "Withdraw the team",
        is_destructive: true,
      ) {
        await Server.entries.withdraw(lineup.id, @decision.seen)
      }
    }
  >
    "Withdraw"
  </button>
  if @is_editing {
    <EntryEditor lineup={lineup} team={team} on.close={@is_editing = false}/>
  }
}
