// The careers that have been won, each with its best score. This is a plain table, since importing
// extra/data_table makes the page opt out of a safety check.
import ../game

pub view Honours() {
  <div class="honours" role="region" aria-label="Careers won" tabindex="0">
    <table aria-label="Careers won">
      <thead>
        <tr><th scope="col">"Career won"</th><th scope="col" class="number">"Best score"</th></tr>
      </thead>
      <tbody>
        for score in game.ranking key score.career {
          <tr><td>"{score.career}"</td><td class="number">"{score.biscuits}"</td></tr>
        }
      </tbody>
    </table>
  </div>
}
