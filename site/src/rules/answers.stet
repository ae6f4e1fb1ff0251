// What a branch can be asked, and what it can declare.
import json { Json }

pub table Topic | label: Str {
  whereabouts   | "Whereabouts"
  staff         | "Staff"
  founded       | "Founded"
  business      | "Business"
}

pub Topic is Json

// The first answer on each topic is the true one, which no rule cares about.
pub table Answer | topic: Topic | label: Str {
  swindon        | :whereabouts | "Swindon"
  at_sea         | :whereabouts | "At sea"
  underground    | :whereabouts | "Underground"
  three          | :staff       | "Three"
  none_living    | :staff       | "None living"
  migratory      | :staff       | "Migratory"
  in_1987        | :founded     | "1987"
  last_tuesday   | :founded     | "Last Tuesday"
  bronze_age     | :founded     | "Bronze Age"
  paperclips     | :business    | "Paperclips"
  herring        | :business    | "Herring"
  contemplation  | :business    | "Contemplation"
}

pub Answer is Json

pub fn Topic.answers(self) -> List<Answer> { Answer.all.filter(answer => answer.topic == self) }

pub fn Topic.truth(self) -> Answer {
  claim result.topic == self

  @answers()[0]
}

pub fn Answer.contradicts(self, other: Answer) -> Bool { @topic == other.topic and self != other }

expect Topic.all.all(topic => topic.answers().size == 3)
expect Topic.staff.truth() == :three
expect Answer.at_sea.contradicts(:underground)
expect not Answer.at_sea.contradicts(:at_sea) and not Answer.at_sea.contradicts(:herring)
