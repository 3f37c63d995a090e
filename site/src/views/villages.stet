// Ways to go to another village.
import ../bests
import ../game
import ../travel
import ../village { Village }
import ./awards { Awards }

pub view Villages() {
  <nav aria-label="Villages">
    for village in Village.all {
      <button
        class="plain"
        aria-label="Survey {village.title}"
        aria-describedby="best-{village.name}"
        aria-current={game.village == village and game.phase != :watching}
        on.click={travel.visit(village)}
      >
        {village.title}
        <Awards id="best-{village.name}" score={bests.progress.best(village)} village={village}/>
      </button>
    }
  </nav>
}

pub view Onward() {
  <footer>
    <button on.click={travel.visit(game.village)}>"Flood it again"</button>
    if game.village.next() is some(next) {
      <button class="primary" on.click={travel.visit(next)}>"On to {next.title}"</button>
    } else {
      <button class="primary" on.click={travel.visit(:abu)}>"A new year"</button>
    }
  </footer>
}
