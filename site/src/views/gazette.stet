// The morning paper.
import ../rules/news
import ../season

pub view Gazette() {
  live stories = news.craze_stories(season.game)
  live result = news.commission_story(season.game)

  <section class="gazette" aria-label="The Daily Lather" aria-live="polite">
    <h2>"The Daily Lather"</h2>
    if @result is some(story) {
      <article id="result"><h3>{story.headline}</h3><p>{story.detail}</p></article>
    } else if @stories.is_empty() {
      <h3>"A quiet night"</h3>
    }
    for story in @stories key story.headline {
      <article><h3>{story.headline}</h3><p>{story.detail}</p></article>
    }
    if season.game.ledger.last() is some(night) { <p id="trade">{news.trade_report(night)}</p> }
  </section>
}
