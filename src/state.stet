// The stored data, and the rules that every change to it follows.
import server/saved_state { Tx }
import server/store
import ./correlation { Correlation }
import ./fluid { Fluid }

pub const instructor_role = 1
pub const admin_role = 2

const name_characters = ascii_set("abcdefghijklmnopqrstuvwxyz0123456789-")

// Names have one spelling, so that "Water" can't be stored beside "water".
pub type Name = Text
  where 1 <= it.size <= 64 and it.bytes.all(byte => name_characters.has(byte)),
    "must be 1 to 64 lower-case letters, digits and hyphens"

// Anyone may read all of this, and the instructors share it.
pub type State {
  pub fluids: store.Table<Text, Fluid> = store.Table(),
  pub correlations: store.Table<Text, Correlation> = store.Table(),
}

pub State is store.Tables

pub const database = saved_state.Database<State>.new()

pub State is saved_state.Stored {
  keeps_members = true

  fn rules(before: State, after: State, edit tx: Tx) {
    State { fluids, correlations } = after  // A new table won't compile until it's listed here.

    is_instructor = tx.role >= instructor_role
    kept_fluids = tx.keeps_rule(
      "only instructors change fluids",
      fluids.all_changes(before.fluids, (_, _, _) => is_instructor),
    )
    proved require kept_fluids

    kept_correlations = tx.keeps_rule(
      "only instructors change correlations",
      correlations.all_changes(before.correlations, (_, _, _) => is_instructor),
    )
    proved require kept_correlations

    // A round of a calculation may judge every correlation, so this limits a request's work.
    tx.guard_rule(
      "there are at most 200 correlations",
      correlations.size() <= 200,
      message: "There can be at most 200 correlations.",
    )

    tx.guard_rule(
      "there are at most 1,000 fluids",
      fluids.size() <= 1_000,
      message: "There can be at most 1,000 fluids.",
    )
  }
}
