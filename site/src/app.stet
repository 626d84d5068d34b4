import ./views/deck { Deck }

view Page() {
  <main class="dark">
    <header>
      <h1>"Hands on the Tape"</h1>
    </header>
    <Deck/>
  </main>
}
