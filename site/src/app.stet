// An inspection form for the first part that's made from a drawing.
import icons { Icon }
import ./views/requirement_list { RequirementList }
import ./views/summary { Summary }

view Page() {
  <header class="masthead">
    <span class="wordmark"><Icon name={icons.crosshair}/>"First Part Inspection Report"</span>
  </header>
  <main>
    <Summary/>
    <RequirementList/>
  </main>
}
