// The folder on the player's desk, from which nearly every move is made.
import widgets/tabs
import ../rules/bureaucracy { Desk }
import ./clerk { Clerk }
import ./form { Application }
import ./loopholes { Loopholes }
import ./wallet { Wallet }

pub table Divider | label: Str {
  form            | "Application"
  classification  | "Reclassification"
  certificates    | "Certificates"
}

pub view Folder(desk: Desk, edit divider: Divider) {
  <div class="folder">
    <tabs.Tabs
      id="folder"
      aria-label="Paperwork"
      items={Divider.all}
      selected={@divider}
      on.select={@divider = value}
    >
      view label(tab) { {tab.label} }
    </tabs.Tabs>
    <tabs.Panel id="folder">
      match @divider {
        :form => {
          <Application desk={desk} key={desk.department.name}/>
          <Clerk desk={desk}/>
        }
        :classification => <Loopholes/>
        :certificates => <Wallet/>
      }
    </tabs.Panel>
  </div>
}
