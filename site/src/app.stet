import ./bar { Bar }
import ./game
import ./stage { Stage }

view Page() {
  <main class="game light" style.--bar-height="{stage.screen.bar_height()}px">
    <header>
      <hgroup>
        <h1>"Just Enough Pebbles"</h1>
        <p>"{game.hour.title} · {game.puzzle.style.title}"</p>
      </hgroup>
    </header>
    <Stage/>
    <Bar/>
  </main>
}
