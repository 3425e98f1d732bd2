// What a search has found so far, which each of its stages tries to improve on.
import ./home { Move }
import ./score { Score }

// The best ending that was found. No ending scores below `floor`.
pub data Findings {
  stops: List<Size>,
  moves: List<Move>,
  stranded: List<Size>,
  score: Score,
  floor: Score,
}

// Returns false if the search reached its limit before it had ruled out a better ending.
pub fn Findings.is_best(self) -> Bool { @score <= @floor }

pub fn Findings.is_impossible(self) -> Bool { @floor.stranded > 0 }

// Returns true if no ending can beat both this one and the bar, so there's nothing to look for.
pub fn Findings.is_settled(self, bar: Score) -> Bool { @floor >= min(@score, bar) }
