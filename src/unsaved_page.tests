// What's typed and not saved is kept, and unsaved conditions hold up the first ball.
import calls { Seen }
import test_tabs { BrowserTab, css, role }
import server/scenarios { TestClient, anonymous, wait }
import ../share/choices { Details, Entry }
import ../share/labels { group_letter }
import ./entries
import ./following
import ./helpers/cups { east, spring_cup }
import ./helpers/detours { Detour, come_back, step_away }
import ./helpers/scenes { coverage_of, enter_team, save_cup, save_cup_of, save_empty_cup }
import ./helpers/users { invited, joined, signed_in }
import ./main { play }
import ./organizing

with scenarios, test_tabs

fn go_and_return(tab: BrowserTab, detour: Detour, tab_label: Str = "") {
  wait(1s)
  step_away(tab, detour, from: tab_label)
  come_back(tab, detour, to: tab_label)
  wait(1s)
}

fn fill_details(tab: BrowserTab, new_row: Int) {
  tab.type("Tournament name", "Shield")
  tab.type("Groups", "3")
  tab.type(role(:field, "Pots"), "3")
  tab.click("Bye in Group C")
  tab.type("Region 1", "Coast")
  tab.click("Add a region")
  tab.type("Region {new_row}", "Isles")
  tab.type("Limit for region {new_row}", "2 teams")
}

fn in_words(details: Details) -> Text {
  regions = details.regions.map(region => "{region.name} {region.limit}")
  "{details.title}, {details.group_count} groups, byes in {details.byes.map(group => group_letter(group)).join("")}: {regions.join(", ")}"
}

test "a new tournament's form keeps all that's in it until it's saved" {
  play(() => {
    tab = signed_in("admin").open_tab("/new")
    fill_details(tab, 2)
    go_and_return(tab, each(:reload, :list_then_back))
    tab.click("Create and open entries")
    expect anonymous().send(Server.following.list()).map(it => in_words(it.details))
      == ["Shield, 3 groups, byes in C: Coast 1, Isles 2"]
    tab.visit("/new")
    expect tab.value("Tournament name") == ""
  })
}

test "Cancel empties a new tournament's form" {
  play(() => {
    tab = signed_in("admin").open_tab("/new")
    fill_details(tab, 2)
    tab.click("Cancel")
    tab.click("New tournament")
    expect tab.value("Tournament name") == ""
  })
}

test "the conditions' form keeps all that's in it until it's saved" {
  play(() => {
    id = save_empty_cup(2, 2)
    tab = signed_in("admin").open_tab("/tournaments/{id}?tab=conditions")
    fill_details(tab, 5)
    tab.click("Remove region 3")
    go_and_return(tab, each(:reload, :list_then_back, :other_tab), tab_label: "Conditions")
    tab.click("Save")
    expect in_words(coverage_of(id).lineup.details)
      == "Shield, 3 groups, byes in C: Coast 1, South 1, West 1, Isles 2"
  })
}

test "an official's unsaved limit is still there after a look at the teams" {
  play(() => {
    tab = signed_in("admin").open_tab("/tournaments/{save_empty_cup(2, 2)}?tab=conditions")
    tab.type("Limit for region 2", "2 teams")
    tab.click("Teams")
    tab.click("Conditions")
    expect tab.value("Limit for region 2") == "2"
  })
}

test "an entry's form keeps all that's in it until it's saved" {
  play(() => {
    id = save_empty_cup(2, 2)
    tab = joined("ann").open_tab("/tournaments/{id}?tab=teams")
    tab.type("Team name", "Ayr")
    tab.type("Home region", "East")
    go_and_return(tab, each(:reload, :list_then_back, :other_tab), tab_label: "Teams")
    tab.click("Enter team")
    expect coverage_of(id).lineup.teams.map(team => team.entry)
      == [Entry { name: "Ayr", region_id: east }]
  })
}

// Does all that the Draw tab allows toward the first ball.
fn try_to_start(tab: BrowserTab) {
  if tab.is_enabled("Draw ball 1") { tab.click("Draw ball 1") }
  if tab.is_visible("Freeze and draw") { tab.click("Freeze and draw") }
  wait(1s)
}

const reason = "You have unsaved changes to the conditions."
const caveat = "This check is of the saved conditions"

test "a limit that wasn't saved holds up the first ball until it is" {
  play(() => {
    id = save_cup(spring_cup())
    tab = invited("olga", :official).0.open_tab("/tournaments/{id}?tab=conditions")
    tab.type("Limit for region 2", "2 teams")
    tab.click("Save")
    wait(1s)
    tab.type("Limit for region 2", "1 team")
    tab.click("Draw")
    if each(false, true) { tab.reload() }
    try_to_start(tab)
    expect coverage_of(id).balls.is_empty()
    expect tab.has_text(css(".stage"), reason)

    tab.click("Review and save")
    expect tab.has_text(css(".checklist"), caveat)
    tab.click("Save")
    expect not tab.screen().contains(caveat)
    tab.click("Draw")
    try_to_start(tab)
    for number in 2..=4 {
      tab.click("Draw ball {number}")
      wait(1s)
    }

    coverage = coverage_of(id)
    southern = coverage.balls.filter(ball => ball.team is 1 | 3)
    expect coverage.lineup.details.regions[1].limit == 1
    expect southern.map(ball => ball.group).sorted() == [0, 1]
  })
}

type Part = title | limit | byes | regions
type Step = change(Part) | save | leave(Detour)
type Steps = List<Step> where it.size <= 8
type Starter = same_tab | another_tab | another_device

// A second change of the same part puts it back by hand.
fn change(tab: BrowserTab, part: Part, is_second: Bool) {
  match part {
    :title => tab.type(
      "Tournament name",
      if tab.value("Tournament name") == "Shield" { "Spring Cup" } else { "Shield" },
    )
    :limit => tab.type(
      "Limit for region 1",
      if tab.value("Limit for region 1") == "2" { "1 team" } else { "2 teams" },
    )
    :byes => for letter in ["A", "C"] { tab.click("Bye in Group {letter}") }
    :regions => {
      count = tab.count(css(".region-row input"))
      if is_second { return tab.click("Remove region {count}") }
      tab.click("Add a region")
      tab.type("Region {count + 1}", "Isle {count}")
    }
  }
}

test "a device starts the draw exactly when it holds no unsaved change to the conditions" (
  steps: Steps,
  starter: Starter,
) {
  set_time_limit(5m)
  play(() => {
    (id, admin) = (save_cup_of(["nse", "sew", "w"], byes: "AB"), signed_in("admin"))
    tab = admin.open_tab("/tournaments/{id}?tab=conditions")
    var unsaved = Set<Part>()
    for step in steps {
      match step {
        :change(part) => {
          change(tab, part, unsaved.has(part))
          if unsaved.has(part) { unsaved.swap_remove(part) } else { unsaved.add(part) }
        }
        :save => {
          tab.click("Save")
          unsaved.clear()
        }
        :leave(detour) => go_and_return(tab, detour, tab_label: "Conditions")
      }

      wait(1s)
    }

    has_caveat = tab.screen().contains(caveat)
    screen = match starter {
      :same_tab => copy tab
      :another_tab => admin.open_tab("/tournaments/{id}")
      :another_device => signed_in("admin", device: "laptop").open_tab("/tournaments/{id}")
    }

    screen.click("Draw")
    is_held_up = unsaved.size > 0 and starter is not :another_device
    try_to_start(screen)
    expect coverage_of(id).balls.is_empty() == is_held_up
    expect screen.has_text(css(".stage"), reason) == is_held_up
    expect has_caveat == (unsaved.size > 0)
  })
}

fn with_unsaved_limit(official: TestClient, id: Str) -> BrowserTab {
  tab = official.open_tab("/tournaments/{id}?tab=conditions")
  tab.type("Limit for region 1", "2 teams")
  tab
}

test "a change that's discarded or put back holds nothing up, and isn't saved" {
  play(() => {
    id = save_cup(spring_cup())
    tab = with_unsaved_limit(signed_in("admin"), id)
    if each(false, true) { tab.reload() }
    is_by_hand = each(false, true)
    if is_by_hand { tab.type("Limit for region 1", "1 team") }
    tab.click("Draw")
    if not is_by_hand { tab.click("Discard the changes") }
    try_to_start(tab)
    expect coverage_of(id).balls.size == 1 and coverage_of(id).lineup.details.regions[0].limit == 1
  })
}

test "an unsaved change holds up no other official, other tournament or later ball" {
  play(() => {
    (id, other) = (save_cup(spring_cup()), save_cup(spring_cup()))
    tab = with_unsaved_limit(invited("olga", :official).0, id)
    tab.visit("/tournaments/{other}")
    try_to_start(tab)
    expect coverage_of(other).balls.size == 1

    tab.visit("/tournaments/{id}")
    expect tab.is_disabled("Draw ball 1")
    try_to_start(invited("pat", :official).0.open_tab("/tournaments/{id}"))
    expect coverage_of(id).balls.size == 1 and coverage_of(id).lineup.details.regions[0].limit == 1
    wait(3s)
    tab.click("Draw ball 2")
    expect coverage_of(id).balls.size == 2 and not tab.screen().contains(reason)
  })
}

test "an unsaved entry doesn't hold up the draw, and isn't discarded with the conditions" {
  play(() => {
    (id, admin) = (save_cup(spring_cup()), signed_in("admin"))
    derby = copy coverage_of(id).lineup.teams[3]
    admin.send(Server.entries.withdraw(id, Seen.of(derby)))
    tab = with_unsaved_limit(admin, id)
    tab.click("Teams")
    tab.type("Team name", "Elgin")
    tab.click("Draw")
    admin.send(Server.organizing.set_pot(id, Seen.of(enter_team(admin, id, "Derby", east)), 1))
    wait(2s)
    tab.click("Discard the changes")
    expect tab.screen().contains("Elgin") and tab.is_enabled("Draw ball 1")
  })
}

test "a change in another tab stops a start that's being confirmed, and can be discarded here" {
  play(() => {
    (id, admin) = (save_cup(spring_cup()), signed_in("admin"))
    starter = admin.open_tab("/tournaments/{id}{each("", "/")}")
    starter.click("Draw ball 1")
    editor = with_unsaved_limit(admin, id)
    starter.click("Freeze and draw")
    wait(1s)
    expect coverage_of(id).balls.is_empty() and starter.has_text(css(".stage"), reason)

    starter.click("Discard the changes")
    expect editor.value("Limit for region 1") == "1"
    try_to_start(starter)
    expect coverage_of(id).balls.size == 1
  })
}

test "a save that's on its way, or has been refused, still holds up the draw" {
  play(() => {
    (id, is_refused) = (save_cup(spring_cup()), each(false, true))
    tab = with_unsaved_limit(signed_in("admin"), id)
    if is_refused { tab.type("Region 1", "South") }
    tab.set_network(:late_request(5s))
    tab.click("Save")
    tab.click("Draw")
    expect tab.is_disabled("Draw ball 1")
    wait(10s)
    expect tab.is_disabled("Draw ball 1") == is_refused
  })
}
