import icons { Drawing }
import ../rules/classifications { Classification }
import ../rules/departments { Department }

pub table of_department(department: Department) -> Drawing {
  :payroll    => icons.banknote
  :registry   => icons.eye
  :fire       => icons.flame
  :census     => icons.users
  :maps       => icons.map
  :drains     => icons.droplets
  :archives   => icons.archive
  :stationery => icons.paperclip
  :legal      => icons.scale
  :morale     => icons.sun
}

pub table of_classification(classification: Classification) -> Drawing {
  :office    => icons.building_2
  :ship      => icons.ship
  :museum    => icons.landmark
  :monastery => icons.bell
  :wetland   => icons.bird
}
