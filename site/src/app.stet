import widgets/toasts
import widgets/tooltips
import ./page/header { Header }
import ./page/stage { Stage }
import ./page/toolbar { Toolbar }

view Page() {
  <main class="bakery dark">
    <Header/>
    <Stage/>
    <Toolbar/>
    <tooltips.Tooltips/>
    <toasts.ToastList/>
  </main>
}
