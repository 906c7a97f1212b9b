import ./attempt { Attempt }
import ./stage/stage { Stage }
import ./story

view Page() {
  level = story.levels[0]

  <main>
    <h1>"A Nose for Bridges"</h1>
    <Stage attempt={Attempt(level.ravine)} sky={level.sky}/>
  </main>
}
