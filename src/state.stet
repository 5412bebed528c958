// The stored data, and the rules that every change to it has to follow.
import server/saved_state { Tx }
import server/store
import ./calendar { Season, Targets }

// Accounts' roles. A higher one includes the lower ones.
pub const supervisor_role = 1
pub const admin_role = 2

// Every date and time of day in a region is on the clocks of its time zone.
pub data Region { time_zone: Text }

// Someone who visits the households of one region. An account that has left has no such row.
pub data Interviewer { region: Text }

pub type State {
  pub regions: store.Table<Text, Region> = store.Table(),            // by name
  pub interviewers: store.Table<Text, Interviewer> = store.Table(),  // by account id
  pub seasons: store.Table<Text, Season> = store.Table(),            // by name
  pub targets: store.Table<(Text, Text), Targets> = store.Table(),   // by season and region
}

pub State is store.Tables

pub const database = saved_state.Database<State>.new()

pub fn State.seasons_in_order(self) -> List<Season> {
  @seasons.all().values().sorted_by(season => season.first)
}

pub State is saved_state.Stored {
  keeps_members = true

  fn rules(before: State, after: State, edit tx: Tx) {
    // A new table won't compile until it's listed here.
    State { regions, interviewers, seasons, targets } = after

    is_supervisor = tx.role >= supervisor_role
    same_design = regions.all_changes(before.regions, (_, _, _) => false)
      and interviewers.all_changes(before.interviewers, (_, _, _) => false)
      and seasons.all_changes(before.seasons, (_, _, _) => false)
      and targets.all_changes(before.targets, (_, _, _) => false)
    tx.guard_rule("only a supervisor changes the survey's design", is_supervisor or same_design)

    seasons_apart = seasons.all_changes(before.seasons, (name, _, saved) => {
      season = saved else return true
      seasons.all().all(other => other.key() == name or not other.value().overlaps(season))
    })

    tx.guard_rule("no date is in two seasons", seasons_apart)
  }
}
