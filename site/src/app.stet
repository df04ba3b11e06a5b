// The page: a bar with the clock and the ledger, the floor and its report, and a bar of tools.
import widgets/dialog
import widgets/toasts
import widgets/tooltips
import ./page/header { Header }
import ./page/help { Help }
import ./page/report { Report }
import ./page/stage { Stage }
import ./page/toolbar { Toolbar }

view Page() {
  <main class="bakery dark" on.keydown={help.press(event)}>
    <Header/>
    <div class="middle">
      <Report/>
      <Stage/>
    </div>
    <Toolbar/>
    <Help/>
    <dialog.ConfirmDialog/>
    <tooltips.Tooltips/>
    <toasts.ToastList/>
  </main>
}
