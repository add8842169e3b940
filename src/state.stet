// The stored data, and the rules that every change to it follows.
import server/saved_state { Tx }
import server/store

// A member's name never changes, so rows keep it beside the id.
pub data Person { id: Text, name: Text }

pub data Case { customer: Person, opened_at: Moment }

pub data CaseIndexes { customer: store.Index<Text> }

pub CaseIndexes is store.Indexes<Text, Case> {
  fn add_keys(edit self, _id: Text, case: Case) { @customer.add(case.customer.id) }
}

pub type State { pub cases: store.Table<Text, Case, store.InMemory, CaseIndexes> = store.Table() }
pub State is store.Tables

pub const database = saved_state.Database<State>.new()

pub State is saved_state.Stored {
  keeps_members = true

  // This runs after every change, whichever route made it. If a rule is broken, nothing is saved.
  fn rules(before: State, after: State, edit tx: Tx) {
    State { cases } = after

    keeps_customer = cases.all_changes(before.cases, (_, was, now) => {
      now is some(case) and case.customer.id == (was?.customer.id else tx.user_id)
    })

    tx.guard_rule("a case stays with the customer who opened it", keeps_customer)
  }
}
