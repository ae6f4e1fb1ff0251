// Words that are only there for colour. No rule depends on them.
import ../rules/classifications { Classification }
import ../rules/departments { Department }

// What the branch faxes to win a clerk over.
pub table gift(department: Department) -> Str {
  :payroll    => "a slice of lemon drizzle"
  :registry   => "a note saying that he exists"
  :fire       => "an unlit birthday candle"
  :census     => "a tally of the ceiling tiles"
  :maps       => "a coastline that Clive made up"
  :drains     => "a portrait of a U-bend"
  :archives   => "a receipt from 1974"
  :stationery => "the good stapler"
  :legal      => "a compliment, without prejudice"
  :morale     => "permission to be sad"
}

pub table thanks(department: Department) -> Str {
  :payroll    => "The cake arrived flat and grey. It is the best I have had in years."
  :registry   => "Nobody has ever put it in writing. I have had it laminated."
  :fire       => "So safe. So cold. You understand me."
  :census     => "Four hundred and six! I have read it twice, and I never want it to end."
  :maps       => "Those fjords are quite impossible. Do tell Clive I gasped."
  :drains     => "You have caught the curve exactly. I had to sit down."
  :archives   => "Oh, but it is for a gammon steak. You should not have."
  :stationery => "It jammed the machine for three hours. I have never felt so seen."
  :legal      => "I can neither confirm nor deny that I am blushing."
  :morale     => "I wept for the whole of lunch. Thank you. Thank you so much."
}

pub table closing(department: Department) -> Str {
  :payroll    => "We do not pay people who are not there."
  :registry   => "Until further notice, please refrain from existing."
  :fire       => "We must assume that you are on fire."
  :census     => "You have not been counted. Do not take it personally, as you are not a person."
  :maps       => "You are not here."
  :drains     => "Please hold all water until this is resolved."
  :archives   => "This never happened."
  :stationery => "Your form also had an unlicensed crease."
  :legal      => "This rejection should not be construed as a reply."
  :morale     => "Have a mandatory nice day."
}

pub table decree(classification: Classification) -> Str {
  :office    => "You are an office again. Please return any livestock, relics or anchors."
  :ship      => "As it has never been seen to sink, the branch is found to be a ship."
  :museum    => "As nothing in it has moved since 1987, the branch is found to be a museum."
  :monastery => "As its staff receive no pay, the branch is found to be a monastery."
  :wetland   => "In view of the leak, the branch is found to be a protected wetland."
}

pub table duty(classification: Classification) -> Str {
  :office    => "Business as usual."
  :ship      => "Lifeboat drill. All hands spend the day in the stationery cupboard."
  :museum    => "Closed on Mondays. The fax machine is under a dust sheet."
  :monastery => "The Great Silence. The fax machine has taken it hardest."
  :wetland   => "Bird count. A moorhen is sitting on the Send button."
}

fn diary_entries(classification: Classification, has_tin: Bool) -> List<Str> {
  match classification {
    :office => [
      "Maureen has checked, and we are all still here.",
      "The milkman looked straight through Clive.",
      "We have started on the biscuits that are kept for visitors.",
      "The automatic door no longer opens for us.",
      "Clive rang our own number. It is not recognised.",
      "The rubber plant is thriving, having never been on the payroll.",
      "Maureen has been paid in compliments slips.",
    ]
    :ship => [
      "Maureen has assumed command. The kitchen is now the galley.",
      "Clive was seasick, forty miles from the coast.",
      "The tyre shop downstairs has been told that it is ballast.",
      "A lime has been issued to each member of staff.",
      "The gull has started coming to meetings.",
      "Maureen married two couriers, because she can.",
      "We have drifted slightly, and are in a new postcode.",
    ]
    :museum => [
      "Clive has been labelled “Clerk, late period”.",
      "A school party has drawn the photocopier.",
      "Maureen may no longer touch her own desk.",
      "The only way out is through the gift shop.",
      "Greece has asked for the kettle back.",
      "Somebody's lunch has been carbon dated.",
      "The audio guide is very frank about Clive.",
    ]
    :monastery => [
      "The morning meeting is now at 3 a.m., and sung.",
      "Clive has spent two days illuminating one invoice.",
      "Maureen is abbess. Little has changed.",
      "The water cooler has begun to produce a strong dark ale.",
      "Pilgrims have come to see the paper jam.",
      if has_tin {
        "We have renounced the biscuits, except once a day."
      } else {
        "We have renounced the biscuits, which had run out."
      },
      "Reply All is now a mortal sin.",
    ]
    :wetland => [
      "There are newts in the in-tray, and they have rights.",
      "Clive has been ringed.",
      "The heron has taken the good chair.",
      "Two men in a hide are watching Maureen do the accounts.",
      "It is now an offence to mend the leak.",
      "The frogspawn has been added to the tea rota.",
      "Clive feels an urge to go south.",
    ]
  }
}

pub const last_diary_entry = "We are real again. Maureen has opened the good biscuits."

pub const farewell = "The tin is empty, and everyone has gone home. Clive got the lights."

pub fn worry(biscuits: Int) -> Text {
  "Maureen is worried. She has counted the tin twice, and still makes it {biscuits}."
}

pub fn diary(classification: Classification, day: Int, has_tin: Bool) -> Text {
  entries = diary_entries(classification, has_tin)
  entries[(day - 1).floor_mod(entries.size)]
}

pub fn appraisal(pay_day: Int, par: Int) -> Str {
  if pay_day < par {
    return "Quicker than the official procedure. There will be an inquiry."
  }

  if pay_day == par {
    return "You matched the official procedure. Head Office finds this suspicious."
  }

  if pay_day <= par * 2 { return "Meets expectations, of which there were none." }
  if pay_day <= par * 4 { return "Shows persistence, in the manner of damp." }
  "The branch has outlasted the people who deleted it."
}

expect [6, 7, 8, 14, 15, 28, 29].map(day => appraisal(day, 7).first_bytes(3))
  == ["Qui", "You", "Mee", "Mee", "Sho", "Sho", "The"]

// The game doesn't know the shortest route, so it can only compare a player with the official one.
test "an appraisal says truly how the official procedure compares, and calls no game unbeatable" {
  for par in 1..=30 {
    for pay_day in 1..=par * 5 {
      line = appraisal(pay_day, par).lower_ascii()
      expect line.contains("matched the official procedure") == (pay_day == par)
      expect line.contains("quicker than the official procedure") == (pay_day < par)
      for boast in ["wasted", "perfect", "best", "shortest", "quickest", "fastest", "beat"] {
        expect not line.contains(boast)
      }
    }
  }
}
