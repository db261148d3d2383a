// A tournament to download, and the files that it should give.
import csv
import test_tabs { BrowserTab }
import server/scenarios { TestClient, wait }
import ./cups { winter_cup }
import ./scenes { save_cup }
import ./users { invited }

// The Winter Cup on the server, and those who entered its teams. Olga is an official.
pub data SavedWinterCup { id: Text, olga: TestClient, ann: TestClient, bo: TestClient }

pub fn save_winter_cup() -> SavedWinterCup {
  olga = invited("olga", :official, full_name: "Olga").0
  (ann, bo) = (invited("ann", full_name: "Ann").0, invited("bo", full_name: "Bo").0)
  id = save_cup(winter_cup(), entered_by: [olga, bo, bo, ann, ann])
  SavedWinterCup { id, olga, ann, bo }
}

pub const with_contacts = """
  Group,Pot,Team,Region,Contact,Email
  A,1,Ayr,North,Ann,ann@example.com
  A,2,Crewe,South,Bo,bo@example.com
  A,3,,,,
  B,1,Bath,South,Ann,ann@example.com
  B,2,Derby,West,Bo,bo@example.com
  B,3,Elgin,North,Olga,olga@example.com
  """

pub const without_contacts = """
  Group,Pot,Team,Region,Contact,Email
  A,1,Ayr,North,,
  A,2,Crewe,South,,
  A,3,,,,
  B,1,Bath,South,,
  B,2,Derby,West,,
  B,3,Elgin,North,,
  """

// Each row's cells, as a spreadsheet would read them.
pub fn rows_in(text: Str) -> List<List<Text>> { csv.rows(text, ',') }

// Clicks the button, and returns the rows of the one file that it saves.
pub fn download_rows(tab: BrowserTab) -> List<List<Text>> {
  count = tab.downloads().size
  tab.click("Download the groups")
  wait(2s)
  expect tab.downloads().size == count + 1
  rows_in(tab.downloads()[count].text())
}
