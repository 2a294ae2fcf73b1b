// An inspection form for the first part that's made from a drawing.
import site
import widgets/dialog
import widgets/tabs
import widgets/toasts
import ./desk
import ./drawing { Pictures, StoredPictures }
import ./navigation { Screen }
import ./rules/inspection { Inspection }
import ./shelf
import ./views/gauges_screen { GaugesScreen }
import ./views/masthead { Masthead }
import ./views/measure_screen { MeasureScreen }
import ./views/report_screen { ReportScreen }
import ./views/requirement_form
import ./views/requirements_screen { RequirementsScreen }
import ./views/summary { Summary }

const config = site.Config { base: "./" }

with Pictures = StoredPictures {}

// Work is removed only after a yes that confirm_loss has found to be still good.
claim before desk.delete(_) { desk.confirm_loss returned true }
claim before shelf.put(_, now) { now is not none or desk.confirm_loss returned true }
claim before Inspection.remove(_, _) { desk.confirm_loss returned true }
claim before Inspection.remove_gauge(_, _) { desk.confirm_loss returned true }
claim before Inspection.clear(_, _) { desk.confirm_loss returned true }

claim before Inspection.revise(_, _, definition) {
  requirement_form.may_drop_places(places: definition.places) returned true
    and requirement_form.may_take_back(_, definition) returned true
}

// A picture is stored only where there's none, or after a yes.
claim before drawing.store(key, file) {
  file is none or Storage.get_file(key) returned :missing or desk.confirm_loss returned true
}

view Page() {
  <shelf.Keeper/>
  <Masthead/>
  <main>
    <StorageWarnings/>
    // The key closes any open form when another inspection takes this one's place.
    if not desk.is_loading { <Workspace key={desk.open_id}/> }
  </main>
  <dialog.ConfirmDialog/>
  <toasts.ToastList/>
}

view StorageWarnings() {
  if desk.is_unsaved {
    <p class="alert danger screen-only" role="alert">
      "This browser isn't saving your work. Choose “Save to a file” under Inspections before you leave."
    </p>
  }
  if desk.unreadable_count > 0 {
    <p class="alert warning screen-only" role="alert">
      "{desk.unreadable_count.with_noun("saved inspection")} couldn't be read."
    </p>
  }
}

view Workspace() {
  <Summary/>
  <tabs.Tabs
    id="steps"
    class="screen-only"
    aria-label="Steps"
    items={Screen.all}
    selected={navigation.screen}
    on.select={navigation.show(value)}
  >
    view label(screen) { {screen.label} }
  </tabs.Tabs>
  <tabs.Panel id="steps">
    match navigation.screen {
      :requirements => <RequirementsScreen/>
      :gauges => <GaugesScreen/>
      :measure => <MeasureScreen/>
      :report => <ReportScreen/>
    }
  </tabs.Panel>
}
