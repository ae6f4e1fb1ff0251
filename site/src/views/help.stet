import widgets/dialog

pub view Help(on.close) {
  <dialog.Dialog class="help" aria-label="How to play" on.close={on.close()}>
    <h2 tabindex="-1" autofocus>"How to exist"</h2>
    <p>
      "Get a Payslip out of Payroll in as few days as you can. Each form, friendship or reclassification takes a day, and weekends have been deleted too."
    </p>
    <dl>
      <dt>"Follow the string"</dt>
      <dd>
        "Choose a department on the pinboard to see its form. Each wants another's certificate first, and they go round in circles."
      </dd>
      <dt>"Break the circles"</dt>
      <dd>
        "Become a ship, or whatever else has a loophole, or befriend a clerk. You can be one thing at a time, and have one friend."
      </dd>
      <dt>"Declare what they want to hear"</dt>
      <dd>
        "Some departments insist on a certain answer. A rejection will tell you which, and so will a friend. A rejected form isn't kept."
      </dd>
      <dt>"Keep your stories apart"</dt>
      <dd>
        "A certificate repeats what you declared. A clerk compares your form, your enclosures and any carbon copies that were sent to that department, and knows nothing else. A contradiction counts only if at least one half is on your form or a valid enclosure. Two carbon copies that disagree only with each other reject nothing."
      </dd>
      <dt>"Mind the fading"</dt>
      <dd>
        "A certificate lasts for its stated days, starting the day after it's issued, and can be used again and again. Its carbon copy fades with it, so any mistake can be waited out."
      </dd>
      <dt>"Let Maureen read it first"</dt>
      <dd>
        "Just above the Fax button, Maureen pencils what a clerk would say to your form today. It takes no day and no biscuit, and you can fax it anyway. She's never wrong about a mistake, but she doesn't know what a department insists on until a rejection or a friend has told you."
      </dd>
      <dt>"Make a career of it"</dt>
      <dd>
        "“New case” offers a career: five cases on one tin of biscuits. Head Office sends 20 as each case opens, and leftovers carry on. Every day that you use or lose eats one, even the day that you're paid. Page two costs 4, and needs 5 in the tin. A restart is free, but what's eaten stays eaten."
      </dd>
      <dd>
        "If a move empties the tin and doesn't get you paid, the staff go home and the career is over. Win all five, and you score the biscuits left. A single case has no tin and can't be lost, and opening one puts your career aside until you resume it."
      </dd>
    </dl>
    <footer><button class="primary" on.click={on.close()}>"Understood"</button></footer>
  </dialog.Dialog>
}
