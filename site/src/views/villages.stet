// Ways to go to another village.
import ../game
import ../village { Village }
import ./awards { Awards }

pub view Villages() {
  <nav aria-label="Villages">
    for village in Village.all {
      <button
        class="plain"
        aria-label="Survey {village.title}"
        aria-describedby="best-{village.name}"
        aria-current={game.village == village and game.phase != :watching}
        on.click={game.travel(village)}
      >
        {village.title}
        <Awards id="best-{village.name}" score={game.progress.best(village)} village={village}/>
      </button>
    }
  </nav>
}

pub view Onward() {
  <footer>
    <button on.click={game.start(game.village)}>"Flood it again"</button>
    if game.village.next() is some(next) {
      <button class="primary" on.click={game.start(next)}>"On to {next.title}"</button>
    } else {
      <button class="primary" on.click={game.start(:abu)}>"A new year"</button>
    }
  </footer>
}
