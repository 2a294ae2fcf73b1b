// An inspection form for the first part that's made from a drawing.
import icons { Icon }
import widgets/tabs
import ./navigation { Screen }
import ./views/measure_screen { MeasureScreen }
import ./views/requirement_list { RequirementList }
import ./views/summary { Summary }

view Page() {
  <header class="masthead screen-only">
    <span class="wordmark"><Icon name={icons.crosshair}/>"First Part Inspection Report"</span>
  </header>
  <main><Workspace/></main>
}

view Workspace() {
  <Summary/>
  <tabs.Tabs
    id="steps"
    class="screen-only"
    aria-label="Steps"
    items={Screen.all}
    selected={navigation.screen}
    on.select={navigation.show(value)}
  >
    view label(screen) { {screen.label} }
  </tabs.Tabs>
  <tabs.Panel id="steps">
    match navigation.screen {
      :requirements => <RequirementList on.pick={navigation.measure(value)}/>
      :measure => <MeasureScreen/>
    }
  </tabs.Panel>
}
