// What the forewoman has to say.
import ../rules/forewoman
import ../season

pub view Advice() {
  <aside>
    <small>"Your forewoman says"</small>
    <p id="advice">{forewoman.advice(season.game)}</p>
  </aside>
}
