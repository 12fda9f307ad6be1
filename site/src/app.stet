import ./patterns
import ./score { Score }

view Page() {
  <main class="dark">
    <header>
      <hgroup>
        <h1>"Card Woven Chords"</h1>
        <p>"Every thread is a note. Turn the cards, and the belt that they weave is the score."</p>
      </hgroup>
    </header>
    <div class="panel"><Score design={patterns.all[0].design}/></div>
  </main>
}
