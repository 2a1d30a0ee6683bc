// What's kept of a scribe's game from one sitting to the next.
import json { Json }
import ./round { Progress }

// Nothing here has a default, so a record that lacks a part is refused.
pub data Record { puzzles: List<Progress>, level: Size, has_seen_finale: Bool }

pub Record is Json { is_saved = true }
