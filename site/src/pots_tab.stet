// Where an official sorts the teams into pots.
import calls { Seen }
import extra/sortable
import ../../share/labels { pot_name }
import ../../src/following { Lineup, PublicTeam }
import ../../src/organizing
import ./badges { TeamLabel }

pub view PotsTab(lineup: Lineup) {
  live details = lineup.details

  // A move shows at once, and goes back if the server refuses it.
  live teams = lineup.teams.map(team => {
    moving =
      Server.organizing.set_pot.pending.last_where(call => call.args.seen.value.id == team.id)
    PublicTeam { ..team, pot: if moving is some(call) { call.args.pot } else { team.pot } }
  })

  // Each pot has a list, and the last one is for the teams that have none.
  live pots = List.filled_by(@details.pot_count + 1, at => if at < @details.pot_count {
    some(Int(at))
  } else {
    none
  })

  live lists = @pots.map(pot => @teams.filter(team => team.pot == pot))
  live board = sortable.board(
    @lists,
    team => team.id,
    team => team.entry.name,
    on.move: assign(value.id, @pots[value.to.list]),
  )

  fn assign(team_id: Str, pot: Int?) {
    team = @teams.first_where(it => it.id == team_id) else return

    // allow(unchecked-edit): officials watch each other's moves, and any move can be taken back.
    if team.pot != pot { Server.organizing.set_pot(lineup.id, Seen.of(team), pot) }
  }

  <p class="muted">
    "Put {@details.group_count} teams of similar strength in each pot, with the strongest in Pot 1. "
    if not @details.byes.is_empty() {
      last = @details.pot_count - 1
      "{pot_name(last)} takes only {@details.places_in(last)}, one for each group without a bye. "
    }
    "To move a team, drag it, or tap its handle and then its new pot."
  </p>
  <div class="tiles">
    for pot in 0..@details.pot_count {
      (size, places) = (@lists[pot].size, @details.places_in(pot))
      <div class="card pot">
        <div class="row">
          <h3>{pot_name(pot)}</h3>
          <span class="badge end size" class.success={size == places} class.danger={size > places}>
            "{size} of {places}"
          </span>
        </div>
        <sortable.Column
          board={@board}
          index={pot}
          label={pot_name(pot)}
          style.min-height="{@details.group_count * 50}px"
        >
          view row(team) { <TeamLabel lineup={lineup} team={team}/> }
        </sortable.Column>
      </div>
    }
  </div>
  <div class="card unseeded">
    <h3>"No pot yet"</h3>
    if @lists[@details.pot_count].is_empty() {
      <p class="muted">"No team is waiting for a pot."</p>
    }
    <sortable.Column board={@board} index={@details.pot_count} label="No pot yet">
      view row(team) {
        <div class="row choice">
          <TeamLabel lineup={lineup} team={team}/>
          <div class="row">
            for pot in 0..@details.pot_count {
              <button
                class="small"
                aria-label="Put {team.entry.name} in {pot_name(pot)}"
                on.click={assign(team.id, pot)}
              >
                {pot_name(pot)}
              </button>
            }
          </div>
        </div>
      }
    </sortable.Column>
  </div>
}
