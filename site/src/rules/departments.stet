// Every department that a bureaucracy can be made of. Each issues one kind of certificate.
import json { Json }

pub table Department | label: Str   | title: Str              | certificate: Str       | clerk: Str {
  payroll            | "Payroll"    | "Payroll"               | "Payslip"              | "Mrs Okafor"
  registry           | "Registry"   | "Registry of Existence" | "Proof of Existence"   | "Mr Voss"
  fire               | "Fire"       | "Fire Precautions"      | "Notice of No Fire"    | "Ms Ashby"
  census             | "Census"     | "Internal Census"       | "Return of Heads"      | "Mr Tanaka"
  maps               | "Maps"       | "Office of Maps"        | "Grant of Position"    | "Miss Lindqvist"
  drains             | "Drains"     | "Drains Inspectorate"   | "Permit to Drain"      | "Mr Plumb"
  archives           | "Archives"   | "Central Archives"      | "Record of a Past"     | "Dr Haddad"
  stationery         | "Stationery" | "Stationery Control"    | "Licence to Staple"    | "Mrs Quill"
  legal              | "Legal"      | "Legal Department"      | "Letter of No Opinion" | "Mr Mbeki"
  morale             | "Morale"     | "Directorate of Morale" | "Warrant of Cheer"     | "Ms Grimm"
}

pub Department is Json
