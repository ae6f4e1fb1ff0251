import ./answers { Answer }
import ./departments { Department }

// A certificate repeats what was declared to get it, so whoever sees it learns those answers.
pub data Certificate {
  issuer: Department,
  issued_on: Int,
  days: Size,
  answers: List<Answer> = [],
  copied_to: Department? = none,
}

// Getting a certificate uses up the day, so its stated days begin on the next one.
pub fn Certificate.last_day(self) -> Int { @issued_on + @days }

pub fn Certificate.is_valid_on(self, day: Int) -> Bool {
  claim result == (1 <= day - @issued_on <= @days)

  @issued_on < day <= @last_day()
}

// How many more days it can be used on, counting today.
pub fn Certificate.days_left(self, today: Int) -> Int {
  claim 0 <= result <= @days
  claim if today <= @issued_on { result == @days }
  claim if today > @issued_on {
    every day: Int {
      if day >= today { @is_valid_on(day) == (day < today + result) }
    }
  }

  (@last_day() - today + 1).clamp(0, @days)
}

test "a certificate is valid on as many days as it states" (issued_on: u8, days: u8) {
  certificate = Certificate { issuer: :fire, issued_on, days }
  expect List.filled_by(600, day => day).count(day => certificate.is_valid_on(day)) == days
}

test "three days from day 4 are days 5, 6 and 7" {
  certificate = Certificate { issuer: :fire, issued_on: 4, days: 3 }
  expect [4, 5, 6, 7, 8].filter(day => certificate.is_valid_on(day)) == [5, 6, 7]
  expect [5, 6, 7, 8, 9].map(day => certificate.days_left(day)) == [3, 2, 1, 0, 0]
}
