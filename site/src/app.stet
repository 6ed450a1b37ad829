import ./lesson

view Page() {
  <main class="flow">
    <h1>"The Albatross Duet"</h1>
  </main>
}
