// The best score in each career that has been won.
import json { Json }
import ./career { CareerNumber }

pub type Scores { pub readonly best: Map<CareerNumber, Int> = Map() }

pub Scores is Json

pub data Score { career: CareerNumber, biscuits: Int }

pub fn Scores.new() -> Scores { Scores {} }

pub fn Scores.record(edit self, career: CareerNumber, biscuits: Int) {
  claim @best.get(career) == max(biscuits, (old @best).get(career) else biscuits)
  claim every other: CareerNumber {
    if other != career { @best.get(other) == (old @best).get(other) }
  }

  @best[career] = max(biscuits, @best.get(career) else biscuits)
}

// Highest first, and ties by the lower number.
pub fn Scores.ranking(self) -> List<Score> {
  claim every score: Score {
    result.has(score) == (@best.get(score.career) == score.biscuits)
  }

  claim result.size == @best.size
  claim every i in 1..result.size {
    (above, below) = (result[i - 1], result[i])
    above.biscuits > below.biscuits
      or (above.biscuits == below.biscuits and above.career <= below.career)
  }

  @best
    .map((career, biscuits) => Score { career, biscuits })
    .sorted_by(it => (-it.biscuits, it.career))
}

test "each career is ranked once, by its best score and then by its number" {
  var scores = Scores()
  expect scores.ranking() == []
  scores.record(253, 47)
  scores.record(999, 0)
  scores.record(30, 51)
  scores.record(253, 51)
  scores.record(7, 9)
  scores.record(4, 51)
  scores.record(30, 12)
  expect scores.ranking().map(it => "{it.career}: {it.biscuits}")
    == ["4: 51", "30: 51", "253: 51", "7: 9", "999: 0"]
}
