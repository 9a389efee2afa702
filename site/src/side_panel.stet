// The tabs beside the picture.
import widgets/tabs
import ./garden_list { GardenList }
import ./readings { Readings }
import ./second_look { SecondLook }
import ./viewing { Pane }

pub view SidePanel() {
  <aside class="panel">
    <tabs.Tabs
      id="panes"
      aria-label="Panels"
      items={Pane.all}
      selected={viewing.pane}
      on.select={viewing.open(value)}
    >
      view label(pane) {
        {pane.label}
        if pane == :second_look and second_look.flag_count > 0 {
          <span class="flag-count">"{second_look.flag_count}"</span>
        }
      }
    </tabs.Tabs>
    <tabs.Panel id="panes" class="pane">
      match viewing.pane {
        :readings => <Readings/>
        :second_look => <SecondLook/>
        :map => <GardenList/>
      }
    </tabs.Panel>
  </aside>
}
