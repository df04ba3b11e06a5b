import widgets/toasts
import ./page/header { Header }
import ./page/stage { Stage }

view Page() {
  <main class="bakery dark">
    <Header/>
    <Stage/>
    <toasts.ToastList/>
  </main>
}
