// The ways in which someone leaves one of a tournament's tabs, and comes back to it.
import test_tabs { BrowserTab, css }

// The last two go to the list of tournaments, and differ in how they return.
pub type Detour = stay | other_tab | reload | list_then_back | list_then_link

// `from` is the label of the tab that's open.
pub fn step_away(tab: BrowserTab, detour: Detour, from: Str = "Draw") {
  match detour {
    :stay | :reload => {}
    :other_tab => tab.click(if from == "Draw" { "Teams" } else { "Draw" })
    :list_then_back | :list_then_link => tab.click("Group Draw")
  }
}

pub fn come_back(tab: BrowserTab, detour: Detour, to: Str = "Draw") {
  match detour {
    :stay => {}
    :other_tab => tab.click(to)
    :reload => tab.reload()
    :list_then_back => tab.back()
    :list_then_link => {
      tab.click(css(".tournaments a"))  // The scene has only one.
      if to != "Draw" { tab.click(to) }
    }
  }
}
