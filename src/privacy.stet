// Proves that no outsider's query depends on a person's name. Nothing runs this code.
import server/backend { User }
import server/members { Members }
import server/private_rows { Private }
import ./account { Viewer }
import ./entries { EnteredBy }
import ./following { Coverage, Summary }
import ./roles { Role }
import ./spreadsheet { Sheet }
import ./state { State, UserName }

// Every query that reads the State and doesn't take `Staff`. Add a case for each new one.
pub type Query =
  | list
  | coverage(id: Text)
  | entered_by(id: Text)
  | changeable(id: Text)
  | download(id: Text)
  | viewer
  | my_name

type Reply =
  | summaries(List<Summary>)
  | coverage(Coverage)
  | teams(List<EnteredBy>)
  | sheet(Sheet)
  | viewer(Viewer?)
  | name(Text?)

fn reply_to(db: State, accounts: Members, user: User?, query: Query) -> Reply {
  match query {
    :list => :summaries(following.list(db))
    :coverage(id) => :coverage(following.coverage(db, id))
    :entered_by(id) => :teams(entries.entered_by(user, db, id))
    :changeable(id) => :teams(entries.changeable(user, db, id))
    :download(id) => :sheet(spreadsheet.sheet_for(db, accounts, user, id))
    :viewer => :viewer(account.viewer(user, db))
    :my_name => :name(if user is some(person) { account.my_name(person, db) } else { none })
  }
}

// A refusal could give a name away too.
type Outcome<E> = replied(Reply) | refused(E)

fn outcome_of<E>(ask: fn() -> Reply fails E) -> Outcome<E> {
  :replied(ask() catch refusal { return :refused(refusal) })
}

pub fn a_name_changes_no_reply(
  edit db: State,
  accounts: Members,
  user: User?,
  query: Query,
  person_id: Str,
  other_name: UserName,
) -> ProofOnly<Bool> fails nothing {
  claim result

  if user is some(reader) and (reader.id == person_id or reader.role >= Role.official.rank()) {
    return proof_only(true)
  }

  // `State.invariants` rules this out.
  if db.names.get(person_id) is some(stored) and stored.owner != person_id {
    return proof_only(true)
  }

  before = outcome_of(() => reply_to(db, accounts, user, query))
  db.names.put(person_id, Private(person_id, other_name))
  after = outcome_of(() => reply_to(db, accounts, user, query))
  proof_only(identical(before, after))
}
