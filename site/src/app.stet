// A simulator for a trainee bed manager. The rules are in rules/, the state is in desk.stet, and
// the parts of the page are in views/.
import widgets/shortcuts
import widgets/toasts
import widgets/tooltips
import ./commands
import ./desk
import ./dialogs
import ./rules/clock
import ./views/alerts { Alerts }
import ./views/chart { Chart }
import ./views/debrief { Debrief }
import ./views/figures { Figures }
import ./views/forecast { Forecast }
import ./views/help { Help }
import ./views/legend { Legend }
import ./views/log { ShiftLog }
import ./views/new_shift { NewShift }
import ./views/patient_panel { PatientPanel }
import ./views/plan { FloorPlan }
import ./views/queue { Queue }
import ./views/top_bar { TopBar }
import ./views/under_way { UnderWay }
import ./views/waits { Waits }

view Page() {
  var listener = shortcuts.Listener()

  // The lights go down at night.
  <div
    class="app"
    class.dark={clock.is_night(desk.shift.now)}
    on.keydown={
      if not event.repeat and @listener.press(event, commands.all) is some(id) {
        commands.perform(id)
      }
    }
  >
    <TopBar/>
    <main>
      <Figures/>
      <div class="column demand"><Queue/><Forecast/></div>
      <div class="column chains"><Alerts/><PatientPanel/><UnderWay/><ShiftLog/></div>
      <div class="column center">
        <div class="floor"><FloorPlan/><Legend/></div><Chart/><Waits/>
      </div>
    </main>
    match dialogs.current {
      some(:debrief) => <Debrief/>
      some(:new_shift) => <NewShift/>
      some(:help) => <Help/>
      none => {}
    }
    <toasts.ToastList/>
    <tooltips.Tooltips delay={600ms}/>
  </div>
}
