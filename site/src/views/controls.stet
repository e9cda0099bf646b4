// The side panel, where the setup is entered.
import ./formation_form { FormationForm }

pub view Controls() {
  <aside class="panel controls" aria-label="Setup">
    <div class="form"><FormationForm/></div>
  </aside>
}
