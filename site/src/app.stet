import ./page/stage { Stage }

view Page() {
  <main class="bakery dark">
    <Stage/>
  </main>
}
