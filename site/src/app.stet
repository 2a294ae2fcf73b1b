// An inspection form for the first part that's made from a drawing.
import site
import widgets/dialog
import widgets/tabs
import widgets/toasts
import ./desk
import ./navigation { Screen }
import ./views/gauges_screen { GaugesScreen }
import ./views/masthead { Masthead }
import ./views/measure_screen { MeasureScreen }
import ./views/report_screen { ReportScreen }
import ./views/requirements_screen { RequirementsScreen }
import ./views/summary { Summary }

const config = site.Config { base: "./" }

claim before desk.delete(_) { dialog.confirm returned true }

view Page() {
  <Masthead/>
  <main>
    // The key closes any open form when another inspection takes this one's place.
    if not desk.is_loading { <Workspace key={desk.open_id}/> }
  </main>
  <dialog.ConfirmDialog/>
  <toasts.ToastList/>
}

view Workspace() {
  <Summary/>
  <tabs.Tabs
    id="steps"
    class="screen-only"
    aria-label="Steps"
    items={Screen.all}
    selected={navigation.screen}
    on.select={navigation.show(value)}
  >
    view label(screen) { {screen.label} }
  </tabs.Tabs>
  <tabs.Panel id="steps">
    match navigation.screen {
      :requirements => <RequirementsScreen/>
      :gauges => <GaugesScreen/>
      :measure => <MeasureScreen/>
      :report => <ReportScreen/>
    }
  </tabs.Panel>
}
