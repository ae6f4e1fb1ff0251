// Days are numbered from 1, which is a Monday. Weekends were deleted along with the branch.

pub table Weekday | label: Str {
  monday          | "Monday"
  tuesday         | "Tuesday"
  wednesday       | "Wednesday"
  thursday        | "Thursday"
  friday          | "Friday"
}

pub const first_day = 1

pub fn weekday_of(day: Int) -> Weekday {
  claim (day - 1 - Int(result)) % 5 == 0

  Weekday.all[(day - first_day).floor_mod(5)]
}

expect [1, 2, 5, 6, 13].map(weekday_of) == [:monday, :tuesday, :friday, :monday, :wednesday]
