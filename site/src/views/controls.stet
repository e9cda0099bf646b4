// The side panel, where the setup is entered.
import widgets/tabs
import ./cameras_form { CamerasForm }
import ./dancers_form { DancersForm }
import ./formation_form { FormationForm }

table Part  | label: Str {
  formation | "Formation"
  dancers   | "Dancers"
  cameras   | "Cameras"
}

pub view Controls() {
  var part = Part.formation

  <section class="panel form" aria-label="Setup">
    <tabs.Tabs
      id="setup"
      aria-label="Parts of the setup"
      items={Part.all}
      selected={@part}
      on.select={@part = value}
    >
      view label(tab) { {tab.label} }
    </tabs.Tabs>
    <tabs.Panel id="setup" class="form">
      match @part {
        :formation => <FormationForm/>
        :dancers => <DancersForm/>
        :cameras => <CamerasForm/>
      }
    </tabs.Panel>
  </section>
}
