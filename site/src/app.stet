import widgets/dialog
import widgets/tooltips
import ./views/atelier { Atelier }
import ./views/ballroom { Ballroom }
import ./views/masthead { Masthead }
import ./views/windows { Windows }

view Page() {
  <div class="house dark">
    <Masthead/>
    <main>
      <div class="workroom"><Atelier/></div>
      <div class="stage"><section class="panel" aria-label="Society"><Ballroom/></section></div>
      <div class="street"><Windows/></div>
    </main>
    <dialog.ConfirmDialog/>
    <tooltips.Tooltips/>
  </div>
}
