// The bypasses that are in force, with an index of the intersections that they cover.

// An intersection, or a member and its vote, by the numbers of its signals.
pub data Cell { cause: Size, effect: Size }

pub data Grant { name: Text, cells: List<Cell>, until: Moment }

pub type Bypasses { pub readonly grants: List<Grant>, covered: Set<Cell> }
  claim every cell: Cell {
    @covered.has(cell) == @grants.any(grant => grant.cells.has(cell))
  }

pub fn Bypasses.new() -> Bypasses { Bypasses { grants: [], covered: Set() } }

pub fn Bypasses.covers(self, cell: Cell) -> Bool { @covered.has(cell) }

pub fn Bypasses.add(edit self, take grant: Grant) {
  @covered.extend(grant.cells)
  @grants.push(grant)
}

// Puts a grant in the place of the one that has its name.
pub fn Bypasses.amend(edit self, amended: Grant) {
  claim @grants == with_amended(old @grants, amended)

  for edit grant in @grants {
    if grant.name == amended.name { grant = amended }
  }

  @covered = cells_of(@grants)
}

pub fn Bypasses.cancel(edit self, name: Str) {
  claim @grants == (old @grants).filter(grant => grant.name != name)

  if @grants.all(grant => grant.name != name) { return }
  @grants.retain(grant => grant.name != name)
  @covered = cells_of(@grants)
}

pub fn Bypasses.expire(edit self, now: Moment) {
  if @grants.all(grant => now < grant.until) { return }
  @grants.retain(grant => now < grant.until)
  @covered = cells_of(@grants)
}

// The index is rebuilt when a bypass ends or changes, since another may cover the same cells.
fn cells_of(grants: [Grant]) -> Set<Cell> {
  claim every cell: Cell {
    result.has(cell) == grants.any(grant => grant.cells.has(cell))
  }

  var cells = Set<Cell>()
  for grant in grants { cells.extend(grant.cells) }
  cells
}

// The claims are written in this term, which is never compiled.
pub spec fn with_amended(grants: [Grant], amended: Grant) -> [Grant] {
  grants.map(grant => if grant.name == amended.name { amended } else { grant })
}
