// The bypasses that are in force, with an index of the intersections that they cover.

// An intersection, or a member and its vote, by the numbers of its signals. A bypass names both in
// the same way, so it has one type for them. An episode knows a member by its Seat instead.
pub data Cell { cause: Size, target: Size }

// A user's Bypass once it has been checked and accepted, with its names turned into cells.
pub data Grant { name: Text, cells: List<Cell>, until: Moment }

// Several grants may cover a cell. The index counts them, so that one can end or change without a
// look at what the others name.
pub type Bypasses { pub readonly grants: List<Grant>, cover: Cover }
  claim every cell: Cell { @cover.times(cell) == times_covered(@grants, cell) }
  claim every cell: Cell {
    @cover.has(cell) == @grants.any(grant => grant.cells.has(cell))
  }

pub fn Bypasses.new() -> Bypasses { Bypasses { grants: [], cover: Cover { counts: Map() } } }

pub fn Bypasses.covers(self, cell: Cell) -> Bool { @cover.has(cell) }

pub fn Bypasses.add(edit self, take grant: Grant) {
  @cover.add(grant.cells)
  @grants.push(grant)
}

// Puts a grant in the place of the one that has its name.
pub fn Bypasses.amend(edit self, amended: Grant) {
  claim @grants == with_amended(old @grants, amended)

  for place in 0..@grants.size {
    invariant every cell: Cell { @cover.times(cell) == times_covered(@grants, cell) }

    if @grants[place].name != amended.name { continue }
    @cover.add(amended.cells)
    @cover.remove(@grants[place].cells)
    @grants[place] = amended
  }
}

pub fn Bypasses.cancel(edit self, name: Str) {
  claim @grants == (old @grants).filter(grant => grant.name != name)

  @cover.keep_only(@grants, grant => grant.name != name)
  @grants.retain(grant => grant.name != name)
}

pub fn Bypasses.expire(edit self, now: Moment) {
  claim @grants == (old @grants).filter(grant => now < grant.until)

  @cover.keep_only(@grants, grant => now < grant.until)
  @grants.retain(grant => now < grant.until)
}

// What would be covered at a later time, with this grant in the place of any that has its name.
pub fn Bypasses.cover_with(self, planned: Grant, at: Moment) -> Cover {
  claim every cell: Cell {
    result.has(cell)
      == (planned.cells.has(cell)
        or @grants.any(
          grant => at < grant.until and grant.name != planned.name and grant.cells.has(cell)
        ))
  }

  var cover = copy @cover
  cover.keep_only(@grants, grant => at < grant.until and grant.name != planned.name)
  cover.add(planned.cells)
  cover
}

// How many times some grants name each cell that they cover.
pub type Cover { counts: Map<Cell, Int> }
  claim every _, count in @counts { count > 0 }

// A scan asks this of every cause that's on, so it's worth saving the lookup.
pub fn Cover.has(self, cell: Cell) -> Bool { not @counts.is_empty() and @counts.has(cell) }

fn Cover.add(edit self, cells: [Cell]) {
  claim every cell: Cell {
    @times(cell) == (old self).times(cell) + cells.count_of(cell)
  }

  for cell in cells { @counts.get_or_insert(cell, 0) += 1 }
}

fn Cover.remove(edit self, cells: [Cell]) {
  proved require every cell: Cell { @times(cell) >= cells.count_of(cell) }
  claim every cell: Cell {
    @times(cell) == (old self).times(cell) - cells.count_of(cell)
  }

  for done, cell in cells {
    invariant every other: Cell {
      @times(other) == (old self).times(other) - cells[..done].count_of(other)
    }

    edit count = @counts[cell]
    count -= 1
    if count == 0 { @counts.swap_remove(cell) }
  }
}

// Takes the grants that aren't kept out of their cover.
fn Cover.keep_only(edit self, grants: [Grant], is_kept: pure fn(Grant) -> Bool) {
  proved require every cell: Cell { @times(cell) == times_covered(grants, cell) }
  claim every cell: Cell { @times(cell) == times_covered(grants.filter(is_kept), cell) }

  for done, grant in grants {
    invariant every cell: Cell {
      @times(cell)
        == times_covered(grants[..done].filter(is_kept), cell) + times_covered(grants[done..], cell)
    }

    if not is_kept(grant) { @remove(grant.cells) }
  }
}

// The claims are written in these terms, which are never compiled.

pub spec fn with_amended(grants: [Grant], amended: Grant) -> [Grant] {
  grants.map(grant => if grant.name == amended.name { amended } else { grant })
}

spec fn Cover.times(self, cell: Cell) -> Int { @counts.get(cell) else 0 }

spec fn times_covered(grants: [Grant], cell: Cell) -> Int {
  claim result >= 0 and (result > 0) == grants.any(grant => grant.cells.has(cell))

  grants.sum(grant => grant.cells.count_of(cell))
}
