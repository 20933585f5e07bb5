// Drafting and issuing each district's text. A draft isn't stored. It's worked out from the present
// grid and rulebook whenever it's needed, so it can't go stale.
import error
import server/saved_state { Tx }
import ./amendment { Reason, is_due }
import ./district_grid { DistrictGrid }
import ./district_map { District, DistrictId }
import ./editing
import ./rulebook { Rulebook }
import ./state { Bulletin, State }
import ./wording { Wording }

// Draft 1 is a district's first text, and has no reasons. The later ones are amendments.
pub data Draft {
  district: Text,
  number: Int,
  wording: Wording,
  reasons: List<Reason> = [],
  replaces: Text? = none,
}

pub fn drafts(state: State, id: Str) -> List<Draft> {
  (districts, frames, book) = (districts_of(state, id), editing.frames(state, id), state.rulebook())
  districts.filter_map(district => {
    draft_for(state, id, district.id, DistrictGrid.cut_from(frames, district.cells), book)
  })
}

// A district is compared with its own last bulletin, so amending a neighbor doesn't forgive its
// drift.
spec fn needs_draft(
  state: State,
  id: Str,
  district: Str,
  grid: DistrictGrid,
  book: Rulebook,
) -> Bool {
  last = state.bulletins.count_in(:under((id, district)))
  last == 0
    or (state.bulletins.row((id, district, last)) is some(bulletin)
      and state.issued_grids.row((id, district, last)) is some(issued)
      and issued.has_shape_of(grid)
      and is_due(issued, bulletin.wording.warnings, grid, book))
}

fn draft_for(state: State, id: Str, district: Str, grid: DistrictGrid, book: Rulebook) -> Draft? {
  claim (result is not none) == needs_draft(state, id, district, grid, book)
  claim if result is some(draft) { draft.wording.is_true_of(grid, book) }

  last = state.last_number(id, district)
  if last == 0 {
    return Draft { district, number: 1, wording: wording.describe(grid, book) }
  }

  bulletin = state.bulletins.get((id, district, last)) else panic("bulletins are numbered from 1")
  issued = state.issued_grids.get((id, district, last)) else panic("every bulletin has its grid")
  reasons = amendment.reasons(issued, bulletin.wording.warnings, grid, book)
  if reasons.is_empty() { return none }
  Draft {
    district,
    number: last + 1,
    wording: wording.describe(grid, book),
    reasons,
    replaces: bulletin.wording.text,
  }
}

// What a senior read in the preview, and wants published.
pub data Approval { district: DistrictId, number: Int, text: Text }

// If this fails, it may have issued some of them, which the store then discards.
pub fn issue_all(edit state: State, tx: Tx, id: Str, approvals: [Approval]) {
  (districts, frames, book) = (districts_of(state, id), editing.frames(state, id), state.rulebook())
  for approval in approvals {
    district = districts.first_where(district => district.id == approval.district)
      else fail error.bad_request("the forecast has no such district", "unknown_district")
    grid = DistrictGrid.cut_from(frames, district.cells)
    issue(edit state, tx, id, approval, district.name, grid, book)
  }
}

fn issue(
  edit state: State,
  tx: Tx,
  id: Str,
  approval: Approval,
  district_name: Str,
  take grid: DistrictGrid,
  book: Rulebook,
) {
  // What's saved is the approved text, and its wording is true of the grid that's saved with it.
  claim if succeeds {
    state.bulletins.row((id, approval.district, approval.number)) is some(bulletin)
      and state.issued_grids.row((id, approval.district, approval.number)) is some(issued)
      and issued == old grid
      and bulletin.wording.text == approval.text
      and bulletin.wording.is_true_of(issued, book)
  }

  draft = draft_for(state, id, approval.district, grid, book) else fail stale()
  if draft.number != approval.number or draft.wording.text != approval.text { fail stale() }

  key = (id, approval.district, approval.number)
  state.issued_grids.insert(key, grid)
  state.bulletins.insert(key, Bulletin {
    district_name,
    issued_at: tx.now,
    issued_by: tx.user_id,
    wording: draft.wording,
    reasons: draft.reasons,
  })
}

fn stale() -> error.Error {
  error.conflict("a draft has changed or been issued, so preview again", "stale_draft")
}

pub fn districts_of(state: State, id: Str) -> List<District> {
  forecast = error.found(state.forecasts.get(id))
  state.maps.read(forecast.map_version, map => map.list_districts())
    else panic("maps are never removed")
}
