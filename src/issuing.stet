// Drafting and issuing each district's text. A draft isn't stored. It's worked out from the present
// grid and rulebook whenever it's needed, so it can't go stale.
import error
import server/saved_state { Tx }
import ./amendment { Reason, is_due }
import ./calendar { Calendar }
import ./district_grid { DistrictGrid, is_cut_from }
import ./district_map { District, DistrictId }
import ./editing
import ./rulebook { Rulebook }
import ./state { Bulletin, BulletinKey, State }
import ./wording { Wording }

// Draft 1 is a district's first text, and has no reasons. The later ones are amendments.
// `changed_parts` has the positions of the parts whose text the last bulletin didn't have.
pub data Draft {
  district: Text,
  number: Int,
  wording: Wording,
  changed_parts: List<Int>,
  reasons: List<Reason> = [],
  replaces: Text? = none,
}

pub fn drafts(state: State, id: Str) -> List<Draft> {
  claim succeeds == (state.forecasts.row(id) is not none)

  // Every district of the forecast's map is looked at, and no other has a draft.
  claim if succeeds {
    state.map_of(id) is some(map)
      and (every label in map.districts { is_drafted_rightly(result, state, id, label.id) })
      and every draft in result {
        any label in map.districts { label.id == draft.district }
      }
  }

  (districts, frames, book) = (districts_of(state, id), editing.frames(state, id), state.rulebook())
  calendar = calendar_for(state, id)
  var found = List<Draft>()
  for done, district in districts {
    invariant every draft in found {
      any at in 0..done { districts[at].id == draft.district }
    }

    invariant every at in 0..done { is_drafted_rightly(found, state, id, districts[at].id) }

    grid = DistrictGrid.cut_from(frames, district.cells)
    prove is_present_grid(grid, state, id, district.id)
    if draft_for(state, id, district.id, grid, calendar, book) is some(draft) { found.push(draft) }
    prove has_just_its_draft(found, state, id, district.id, grid)
  }

  found
}

// The grid has the district's own cells, on the forecast's own map, as they're stored now.
spec fn is_present_grid(grid: DistrictGrid, state: State, id: Str, district: Str) -> Bool {
  state.forecasts.row(id) is some(forecast)
    and state.map_of(id) is some(map)
    and grid.hours.size == forecast.shape.hours
    and any own: District {
      own.id == district and map.agrees_with(own) and every hour, samples in grid.hours {
        state.frames.row((id, hour)) is some(frame) and is_cut_from(samples, frame, own.cells)
      }
    }
}

spec fn is_drafted_rightly(found: [Draft], state: State, id: Str, district: Str) -> Bool {
  any grid: DistrictGrid {
    is_present_grid(grid, state, id, district)
      and has_just_its_draft(found, state, id, district, grid)
  }
}

// The district has one draft if it needs one, and otherwise none.
spec fn has_just_its_draft(
  found: [Draft],
  state: State,
  id: Str,
  district: Str,
  grid: DistrictGrid,
) -> Bool {
  state.calendar_of(id) is some(calendar)
    and found.count(draft => draft.district == district)
      == Int(needs_draft(state, id, district, grid, calendar, state.present_rulebook()))
    and every draft in found {
      if draft.district == district {
        draft.number == state.issued_count(id, district) + 1
          and draft.wording.is_true_of(grid, calendar, state.present_rulebook())
      }
    }
}

// A district is compared with its own last bulletin, so amending a neighbor doesn't forgive its
// drift.
spec fn needs_draft(
  state: State,
  id: Str,
  district: Str,
  grid: DistrictGrid,
  calendar: Calendar,
  book: Rulebook,
) -> Bool {
  last = state.issued_count(id, district)
  last == 0
    or (1 <= last <= Int.max_value()
      and state.bulletins.row((id, district, last)) is some(bulletin)
      and state.issued_grids.row((id, district, last)) is some(issued)
      and issued.has_shape_of(grid)
      and is_due(issued, bulletin.wording, grid, calendar, book))
}

fn draft_for(
  state: State,
  id: Str,
  district: Str,
  grid: DistrictGrid,
  calendar: Calendar,
  book: Rulebook,
) -> Draft? {
  claim (result is not none) == needs_draft(state, id, district, grid, calendar, book)
  claim if result is some(draft) {
    draft.district == district
      and draft.number == state.issued_count(id, district) + 1
      and draft.wording == wording.describe(grid, calendar, book)
      and draft.wording.is_true_of(grid, calendar, book)
  }

  (last, bulletin) = state.last_issue(id, district) else {
    first = wording.describe(grid, calendar, book)
    return Draft {
      district,
      number: 1,
      changed_parts: first.parts_changed_since([]),
      wording: first,
    }
  }

  issued = state.issued_grids.get((id, district, last)) else panic("every bulletin has its grid")
  reasons = amendment.reasons(issued, bulletin.wording, grid, calendar, book)
  if reasons.is_empty() { return none }
  amended = wording.describe(grid, calendar, book)
  Draft {
    district,
    number: last + 1,
    changed_parts: amended.parts_changed_since(bulletin.wording.parts),
    wording: amended,
    reasons,
    replaces: bulletin.wording.text,
  }
}

// What a senior read in the preview, and wants published.
pub data Approval { district: DistrictId, number: Int, text: Text }

// The bulletin under this key took its district's next number, was due, and is true of the grid
// that's saved with it, which is the present one.
pub spec fn is_issued_rightly(before: State, after: State, key: BulletinKey) -> Bool {
  (id, district, number) = key
  after.bulletins.row(key) is some(bulletin)
    and after.issued_grids.row(key) is some(grid)
    and number == before.issued_count(id, district) + 1
    and is_present_grid(grid, before, id, district)
    and before.calendar_of(id) is some(calendar)
    and calendar.divides(grid.hours.size)
    and needs_draft(before, id, district, grid, calendar, before.present_rulebook())
    and bulletin.wording.is_true_of(grid, calendar, before.present_rulebook())
}

// If this fails, it may have issued some of them, which the store then discards.
pub fn issue_all(edit state: State, tx: Tx, id: Str, approvals: [Approval]) {
  // Each approved text is issued word for word, and nothing else is.
  claim if succeeds {
    every approval in approvals { is_published(old state, state, id, approval) }
  }

  claim if succeeds { adds_only(old state, state, id, approvals) }

  (districts, frames, book) = (districts_of(state, id), editing.frames(state, id), state.rulebook())
  calendar = calendar_for(state, id)
  for done, approval in approvals {
    invariant adds_only(old state, state, id, approvals[..done])
    invariant every at in 0..done { is_published(old state, state, id, approvals[at]) }

    district = districts.first_where(district => district.id == approval.district)
      else fail error.bad_request("the forecast has no such district", "unknown_district")
    if approvals[..done].any(earlier => earlier.district == district.id) { fail stale() }
    grid = DistrictGrid.cut_from(frames, district.cells)
    prove is_present_grid(grid, old state, id, district.id)
    prove needs_draft(state, id, district.id, grid, calendar, book)
      == needs_draft(old state, id, district.id, grid, calendar, book)
    issue(edit state, tx, id, approval, district.name, grid, calendar, book)
    prove is_published(old state, state, id, approval)
  }
}

spec fn is_published(before: State, after: State, id: Str, approval: Approval) -> Bool {
  key = (id, approval.district, approval.number)
  is_issued_rightly(before, after, key)
    and after.bulletins.row(key)?.wording.text == some(approval.text)
}

// Nothing has changed but for the approved bulletins and their grids.
spec fn adds_only(before: State, after: State, id: Str, approvals: [Approval]) -> Bool {
  identical(after, State { ..before, bulletins: after.bulletins, issued_grids: after.issued_grids })
    and (every key: BulletinKey {
      (any approval in approvals { key == (id, approval.district, approval.number) })
        or (after.bulletins.row(key) == before.bulletins.row(key)
          and after.issued_grids.row(key) == before.issued_grids.row(key))
    })
    and every district: Text {
      (any approval in approvals { approval.district == district })
        or after.issued_count(id, district) == before.issued_count(id, district)
    }
}

fn issue(
  edit state: State,
  tx: Tx,
  id: Str,
  approval: Approval,
  district_name: Str,
  take grid: DistrictGrid,
  calendar: Calendar,
  book: Rulebook,
) {
  // An approval is accepted just when it matches a draft that's due.
  claim succeeds
    == (needs_draft(old state, id, approval.district, old grid, calendar, book)
      and approval.number == (old state).issued_count(id, approval.district) + 1
      and approval.text == wording.describe(old grid, calendar, book).text)

  // What's saved is the approved text, and its wording is true of the grid that's saved with it.
  claim if succeeds {
    state.bulletins.row((id, approval.district, approval.number)) is some(bulletin)
      and state.issued_grids.row((id, approval.district, approval.number)) is some(issued)
      and issued == old grid
      and bulletin.wording.text == approval.text
      and bulletin.wording.is_true_of(issued, calendar, book)
  }

  claim adds_only(old state, state, id, [approval])

  draft = draft_for(state, id, approval.district, grid, calendar, book) else fail stale()
  if draft.number != approval.number or draft.wording.text != approval.text { fail stale() }

  key = (id, approval.district, approval.number)
  state.issued_grids.insert(key, grid)
  state.bulletins.insert(key, Bulletin {
    district_name,
    issued_at: tx.now,
    issued_by: tx.user_id,
    wording: draft.wording,
    reasons: draft.reasons,
  })
}

fn stale() -> error.Error {
  error.conflict("a draft has changed or been issued, so preview again", "stale_draft")
}

fn calendar_for(state: State, id: Str) -> Calendar {
  error.found(state.forecasts.get(id)).calendar()
    else panic("a forecast's zone was checked when it was created")
}

pub fn districts_of(state: State, id: Str) -> List<District> {
  claim succeeds == (state.forecasts.row(id) is not none)
  claim if succeeds { state.map_of(id) is some(map) and map.is_listed_as(result) }

  forecast = error.found(state.forecasts.get(id))
  state.maps.read(forecast.map_version, map => map.list_districts())
    else panic("maps are never removed")
}
