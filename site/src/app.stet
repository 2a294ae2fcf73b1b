// An inspection form for the first part that's made from a drawing.
import icons { Icon }
import widgets/dialog
import widgets/tabs
import widgets/toasts
import ./navigation { Screen }
import ./views/gauges_screen { GaugesScreen }
import ./views/measure_screen { MeasureScreen }
import ./views/report_screen { ReportScreen }
import ./views/requirements_screen { RequirementsScreen }
import ./views/summary { Summary }

view Page() {
  <header class="masthead screen-only">
    <span class="wordmark"><Icon name={icons.crosshair}/>"First Part Inspection Report"</span>
  </header>
  <main><Workspace/></main>
  <dialog.ConfirmDialog/>
  <toasts.ToastList/>
}

view Workspace() {
  <Summary/>
  <tabs.Tabs
    id="steps"
    class="screen-only"
    aria-label="Steps"
    items={Screen.all}
    selected={navigation.screen}
    on.select={navigation.show(value)}
  >
    view label(screen) { {screen.label} }
  </tabs.Tabs>
  <tabs.Panel id="steps">
    match navigation.screen {
      :requirements => <RequirementsScreen/>
      :gauges => <GaugesScreen/>
      :measure => <MeasureScreen/>
      :report => <ReportScreen/>
    }
  </tabs.Panel>
}
