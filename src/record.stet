// What's kept of a scribe's game from one sitting to the next.
import json { Json }
import ./round { Progress }

// Nothing here has a default, so a record that lacks a part is refused.
pub data Record { puzzles: List<Progress>, level: Size, has_seen_finale: Bool }

pub Record is Json { is_saved = true }

// Whether this has every star and paid hint that `earlier` has.
pub fn Record.keeps_stars_and_hints_of(self, earlier: Record) -> Bool {
  @puzzles.size == earlier.puzzles.size and every at, was in earlier.puzzles {
    @puzzles[at].stars >= was.stars and was.hints.all(advice => @puzzles[at].hints.has(advice))
  }
}

pub spec fn Record.has_stars_of(self, other: Record) -> Bool {
  other.puzzles.size <= @puzzles.size
    and every at, was in other.puzzles { was.stars <= @puzzles[at].stars }
}

// How many of these stars `later` has too, in the same puzzles.
pub fn Record.stars_kept_in(self, later: Record) -> Int {
  claim result <= @puzzles.sum(was => was.stars)
  claim (result == @puzzles.sum(was => was.stars)) == later.has_stars_of(self)

  var kept = 0
  for at, was in @puzzles {
    invariant at <= later.puzzles.size and kept <= @puzzles[..at].sum(done => done.stars)
    invariant (kept == @puzzles[..at].sum(done => done.stars))
      == every done in 0..at { @puzzles[done].stars <= later.puzzles[done].stars }

    kept += min(was.stars, later.puzzles[at].stars)
  }

  kept
}
