import widgets/dialog
import widgets/toasts
import widgets/tooltips
import ./desk
import ./season
import ./views/advice { Advice }
import ./views/almanac { Almanac }
import ./views/atelier { Atelier }
import ./views/ballroom { Ballroom }
import ./views/calling_card { CallingCard }
import ./views/engagement { Engagement }
import ./views/finale { Finale }
import ./views/gazette { Gazette }
import ./views/masthead { Masthead }
import ./views/post { Post }
import ./views/windows { Windows }

view Page() {
  <div class="house dark">
    <Masthead/>
    if not season.is_at_ball and not season.game.letters.is_empty() {
      <Post key={(season.seed, season.game.ledger.size)}/>
    }
    if season.game.commission is some(commission) { <Engagement commission={commission}/> }
    <main>
      <div class="workroom" inert={season.is_at_ball}><Atelier key={season.seed}/></div>
      <div class="stage">
        <section class="panel society" aria-label="Society"><Ballroom/></section>
        <Almanac/>
      </div>
      <div class="street" inert={season.is_at_ball}>
        if season.game.is_over() { <Finale/> }
        if desk.visited is some(id) {
          <CallingCard person={season.game.society.people[id]}/>
        } else if not season.game.is_over() {
          <Advice/>
        }
        <Windows/>
        <Gazette/>
      </div>
    </main>
    <dialog.ConfirmDialog/>
    <toasts.ToastList/>
    <tooltips.Tooltips/>
  </div>
}
