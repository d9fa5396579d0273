// A stroke-by-stroke guide for raising a small bridge on several jacks.
import widgets/dialog
import widgets/toasts
import ./session
import ./views/setup { Setup }
import ./views/work { Work }

view Page() {
  // A job is known by when it started, so nothing that was ticked or typed is carried into another.
  if session.current is some(job) { <Work job={job} key={job.log.first()?.at}/> } else { <Setup/> }
  <footer class="small-print">
    "This page follows the figures that it's given, and knows nothing of loads or strength. It doesn't replace your engineer. Everything stays in this browser."
  </footer>
  <dialog.ConfirmDialog/>
  <toasts.ToastList/>
}
