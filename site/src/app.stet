view Page() {
  <main class="flow"><h1>"The Crow's Pitcher"</h1></main>
}
