// What's kept of a scribe's game from one sitting to the next.
import json { Json }
import ./levels
import ./round { Progress, Round }

// Nothing here has a default, so a record that lacks a part is refused.
pub data Record { puzzles: List<Progress>, level: Size, has_seen_finale: Bool }

pub Record is Json { is_saved = true }

// Whether this keeps to the game's rules.
pub spec fn Record.is_fair(self) -> Bool {
  @puzzles.size == levels.all.size and @level < @puzzles.size and every at, progress in @puzzles {
    round.is_fair(progress, levels.all[at].puzzle) and (progress.stars > 0 or not @has_seen_finale)
  }
}

// Hands out each puzzle's pieces again. Returns none if that shows that a rule was broken.
pub fn Record.replay(self) -> List<Round>? {
  claim (result is not none) == @is_fair()
  claim if result is some(rounds) {
    rounds.size == @puzzles.size and every at, played in rounds {
      played.progress() == @puzzles[at] and played.share.puzzle == levels.all[at].puzzle
    }
  }

  if @puzzles.size != levels.all.size or @level >= @puzzles.size { return none }
  var rounds = List<Round>()
  for at, progress in @puzzles {
    rounds.push(try Round.restore(levels.all[at].puzzle, progress))
  }

  if @has_seen_finale and not rounds.all(played => played.is_solved()) { return none }
  rounds
}

pub fn Record.breaks_rules(self) -> Bool {
  claim result == not @is_fair()

  @replay() is none
}

// Whether this has every star and paid hint that `earlier` has.
pub fn Record.keeps_stars_and_hints_of(self, earlier: Record) -> Bool {
  @puzzles.size == earlier.puzzles.size and every at, was in earlier.puzzles {
    @puzzles[at].stars >= was.stars and was.hints.all(advice => @puzzles[at].hints.has(advice))
  }
}

pub spec fn Record.has_stars_of(self, other: Record) -> Bool {
  other.puzzles.size <= @puzzles.size
    and every at, was in other.puzzles { was.stars <= @puzzles[at].stars }
}

// How many of these stars `later` has too, in the same puzzles.
pub fn Record.stars_kept_in(self, later: Record) -> Int {
  claim result <= @puzzles.sum(was => was.stars)
  claim (result == @puzzles.sum(was => was.stars)) == later.has_stars_of(self)

  var kept = 0
  for at, was in @puzzles {
    invariant at <= later.puzzles.size and kept <= @puzzles[..at].sum(done => done.stars)
    invariant (kept == @puzzles[..at].sum(done => done.stars))
      == every done in 0..at { @puzzles[done].stars <= later.puzzles[done].stars }

    kept += min(was.stars, later.puzzles[at].stars)
  }

  kept
}
