// The bar along the bottom, which says what to do next.
import ./game

pub view Bar() {
  <footer class="bar">
    <div role="status">
      <h2>"Which pebbles will raise the water to the beak?"</h2>
      <p>"Pick them all by eye. Reach the dotted line, and don’t spill a drop."</p>
    </div>
    <div class="actions">
      <button class="ghost" disabled={game.choice.is_empty()} on.click={game.put_all_back()}>
        "Clear"
      </button>
    </div>
  </footer>
}
