// The stored data, and the rules that every change to it follows.
import server/saved_state { Tx }
import server/store
import ./access { Role }
import ./district_map { DistrictMap }

pub type State {
  // Every version of the map, numbered from 1.
  pub maps: store.Table<Int, DistrictMap> = store.Table(),
}

pub State is store.Tables

pub const database = saved_state.Database<State>.new()

// This is 0, which no map has, until the first is saved.
pub fn State.map_version(self) -> Int { @maps.size() }

pub State is saved_state.Stored {
  keeps_members = true

  fn rules(before: State, after: State, edit tx: Tx) {
    State { maps } = after  // A new table won't compile until it's listed here.

    is_admin = tx.role >= Role.admin.rank
    maps_are_added = maps.all_changes(before.maps, (_, earlier, _) => is_admin and earlier is none)
    tx.guard_rule("only an admin adds a map, and nobody changes one", maps_are_added)
  }
}
