// A server that keeps one table as a field of its state, and another in a row.
import error
import json { Json }
import settings
import me/consensus { Omitted, Ranking, Table }
import server/auth
import server/http { Anyone, NoLimit, Request, Response }
import server/rules
import server/saved_state { Tx }
import server/store
import server/verbs { Verbs }

data Survey { votes: Table<Text> = Table.new() }

type State { surveys: store.Table<Int, Survey> = store.Table(), votes: Table<Text> = Table.new() }
State is store.Tables

State is saved_state.Stored {
  fn rules(_before: State, _after: State, edit _tx: Tx) {}
}

const database = saved_state.Database<State>.new()

data Vote { tiers: List<List<Text>>, omitted: Omitted, weight: Int }

type Change = add(Vote) | withdraw(Vote) | merge(Table<Text>) | rename(Text, Text)
Change is Json

// Returns false if the table refuses the change.
fn apply(edit table: Table<Text>, change: Change) -> Bool {
  {
    match change {
      :add(vote) => table.add(Ranking.with_ties(vote.tiers, vote.omitted, vote.weight))
      :withdraw(vote) => table.withdraw(Ranking.with_ties(vote.tiers, vote.omitted, vote.weight))
      :merge(other) => table.merge(other)
      :rename(old_name, new_name) => table.rename(old_name, new_name)
    }
  } catch _ {
    return false
  }

  true
}

fn change_field(_: Anyone<NoLimit>, request: Request, change: Change) -> Response {
  database.write(request, rules.no_caller(), (state, _) => {
    if not apply(edit state.votes, change) { fail error.conflict(code: "refused") }
    http.empty(204)
  })
}

fn change_row(_: Anyone<NoLimit>, request: Request, change: Change) -> Response {
  database.write(request, rules.no_caller(), (state, _) => {
    var survey = state.surveys.get(1) else Survey {}
    if not apply(edit survey.votes, change) { fail error.conflict(code: "refused") }
    state.surveys.put(1, survey)
    http.empty(204)
  })
}

fn show_field(_: Anyone, request: Request) -> Response {
  http.json(200, database.read(request, state => json.encode(state.votes)))
}

fn show_row(_: Anyone, request: Request) -> Response {
  survey = database.read(request, state => state.surveys.get(1) else Survey {})
  http.json(200, json.encode(survey.votes))
}

fn add_routes(edit router: http.Router<()>) {
  router.write("POST /field", change_field)
  router.write("POST /row", change_row)
  router.read("GET /field", show_field)
  router.read("GET /row", show_row)
}

fn main() {
  port = settings.port("PORT") else 8080
  with saved_state.Store = database.open() {
    http.serve(
      "127.0.0.1",
      port,
      http.Config {},
      auth.no_sign_in,
      http.coded_errors,
      add_routes,
      store: database.upkeep(),
    )
  }
}
