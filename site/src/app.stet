// A stroke-by-stroke guide for raising a small bridge on several jacks.
import widgets/dialog
import ./views/setup { Setup }

view Page() {
  <Setup/>
  <dialog.ConfirmDialog/>
}
