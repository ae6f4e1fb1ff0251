import icons { Drawing }
import ../rules/departments { Department }

pub table of_department(department: Department) -> Drawing {
  :payroll    => icons.banknote
  :registry   => icons.eye
  :fire       => icons.flame
  :census     => icons.users
  :maps       => icons.map
  :drains     => icons.droplets
  :archives   => icons.archive
  :stationery => icons.paperclip
  :legal      => icons.scale
  :morale     => icons.sun
}
