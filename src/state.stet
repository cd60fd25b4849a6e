// The stored data, and the rules that every change to it follows.
import server/saved_state { Tx }
import server/store
import ./action { Action }
import ./roles { Role }
import ./verb { Verb }

// An action that hasn't been undone.
pub data Standing { action: Action, at: Moment }

pub type State {
  pub verbs: store.Table<Text, Verb> = store.Table(),        // by name
  pub actions: store.Table<Text, Standing> = store.Table(),  // by the application's id
}

pub State is store.Tables

pub const database = saved_state.Database<State>.new()

pub State is saved_state.Stored {
  // If a change breaks one of these, nothing is saved.
  fn rules(before: State, after: State, edit tx: Tx) {
    State { verbs, actions } = after

    // Bundles are worded by their verb, so it has to outlast them.
    verbs_stay = verbs.all_changes(before.verbs, (_, _, verb) => verb is not none)
    kept_verbs = tx.keeps_rule("a verb is never removed", verbs_stay)
    proved require kept_verbs

    same_verbs = verbs.all_changes(before.verbs, (_, _, _) => false)
    is_administrator = tx.role == Role.administrator.number
    tx.guard_rule("only an administrator defines verbs", same_verbs or is_administrator)

    same_actions = actions.all_changes(before.actions, (_, _, _) => false)
    is_application = tx.role == Role.application.number
    tx.guard_rule("only the application submits and undoes", same_actions or is_application)
  }
}
