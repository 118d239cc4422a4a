// A simulator for a trainee bed manager. The rules are in rules/, the state is in desk.stet, and
// the parts of the page are in views/.
import widgets/toasts
import widgets/tooltips
import ./desk
import ./dialogs
import ./rules/clock
import ./views/plan { FloorPlan }
import ./views/alerts { Alerts }
import ./views/chart { Chart }
import ./views/debrief { Debrief }
import ./views/figures { Figures }
import ./views/forecast { Forecast }
import ./views/legend { Legend }
import ./views/log { ShiftLog }
import ./views/new_shift { NewShift }
import ./views/patient_panel { PatientPanel }
import ./views/queue { Queue }
import ./views/top_bar { TopBar }
import ./views/under_way { UnderWay }
import ./views/waits { Waits }

view Page() {
  <div class="app" class.dark={clock.is_night(desk.shift.now)}>
    <TopBar/>
    <main>
      <Figures/>
      <div class="demand"><Queue/><Forecast/></div>
      <div class="chains"><Alerts/><PatientPanel/><UnderWay/><ShiftLog/></div>
      <div class="floor"><FloorPlan/><Legend/></div>
      <div class="history"><Chart/><Waits/></div>
    </main>
    match dialogs.current {
      some(:debrief) => <Debrief/>
      some(:new_shift) => <NewShift/>
      none => {}
    }
    <toasts.ToastList/>
    <tooltips.Tooltips delay={600ms}/>
  </div>
}
